// What the help says, against what the game does.
import ./app { App }
import ./keyboard { Player }

// The words on the screen, with one space between them.
fn words_on(screen: Str) -> Text { screen.replace("│", "").words().list().join(" ") }

fn help() -> Text { words_on(Player.new(App.new(1)).press("?")) }

test "the help says that a crew that was woken before is charged again" {
  var player = Player.new(App.new(11))
  _ = player.press("4      ")
  morning = words_on(player.press(""))
  expect morning.starts_with("Tuesday morning") and morning.contains("Goodwill 23 ")

  logbook = words_on(player.press("l"))
  expect logbook.contains("-1 Idler: \"Eider left at 7am")
  expect logbook.contains("-1 Idler: \"Dunlin left at 7am")
  expect help().contains("or was woken before")
}

test "the help says how the hours of a crossing and a departure are counted" {
  var player = Player.new(App.new(136))
  morning = words_on(player.press("4  xxx "))
  expect morning.starts_with("Tuesday morning") and morning.contains("Goodwill 25 ")
  expect morning.contains("-1 Tern Again: \"Clementine crossed our deck at 10pm")
  expect morning.contains("-4 Clementine: \"Tern Again left at 4am")
  expect morning.contains("6am Clementine leaves")
  expect help().contains("the hours since its own bedtime")
  expect help().contains("the hours until 8, even one that leaves before 8")
}
