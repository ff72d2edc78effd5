// What the help says, against what the game does.
import ./app { App }
import ./boat { Boat }
import ./event { Action }
import ./keyboard { Player, four_boats }
import ./players { sleep_range }
import ./quote { quote }
import ./reading { squeezed }
import ./samples { Visit, boats_of, tie_outside, week_of }

fn help() -> Text { squeezed(Player.new(App.new(1)).press("?")) }

test "the help fits on the screen, and no move is made behind it" {
  var player = four_boats()
  screen = player.press("?x")
  expect screen.contains("The marina is full") and screen.contains("Leaves Saturday")
  expect screen.contains("slip inside") and screen.contains("$10 off")
  expect squeezed(screen).contains("On Saturday night, a low tide takes 0.3m of water")
  expect not screen.contains("…")
  expect player.press("\r").contains("Waiting") and player.app.game.queue.size == 4
}

test "the help says that a crew that was woken before is charged again" {
  var player = Player.new(App.new(11))
  _ = player.press("4      ")
  morning = squeezed(player.press(""))
  expect morning.starts_with("Tuesday morning") and morning.contains("Goodwill 23 ")

  logbook = squeezed(player.press("l"))
  expect logbook.contains("-1 Idler: \"Eider left at 7am")
  expect logbook.contains("-1 Idler: \"Dunlin left at 7am")
  expect help().contains("or was woken before")
}

test "the help says how the hours of a crossing and a departure are counted" {
  var player = Player.new(App.new(136))
  morning = squeezed(player.press("4  xxx "))
  expect morning.starts_with("Tuesday morning") and morning.contains("Goodwill 25 ")
  expect morning.contains("-1 Tern Again: \"Clementine crossed our deck at 10pm")
  expect morning.contains("-4 Clementine: \"Tern Again left at 4am")
  expect morning.contains("6am Clementine leaves")
  expect help().contains("the hours since its own bedtime")
  expect help().contains("the hours until 8, even one that leaves before 8")
}

// Each way of counting the hours, in the words that the help has to have for it.
table Rule  | words: Str {
  crossing  | "Every crossing wakes each sleeper, and costs it the hours since its own bedtime."
  departure | "Every departure before 8am wakes each crew still farther out, and costs it the hours until 8, even one that leaves before 8 or was woken before."
  same_hour | "Boats that leave in the same hour don't wake each other."
}

// What a reader would expect two boats of one raft to cost each other on Monday night.
fn hours_by_the_help(action: Action, inner: Boat, outer: Boat) -> (Rule, Int) {
  if action is :crossing {
    return (:crossing, max(outer.crew.bedtime - inner.crew.bedtime, 0))
  }

  (leaves, outer_leaves) = (inner.earliest + inner.delay, outer.earliest + outer.delay)
  if inner.last_night > 0 or leaves >= 8 { return (:departure, 0) }
  if outer.last_night == 0 and outer_leaves == leaves { return (:same_hour, 0) }
  is_still_there = outer.last_night > 0 or outer_leaves > leaves
  (:departure, if is_still_there { 8 - leaves } else { 0 })
}

test "a night charges just what the help says" (visits: [Visit; 5]) {
  boats = boats_of(visits)
  var game = week_of(boats), hours_in_all = 0
  for _ in boats { tie_outside(edit game, 0, :slipway) }
  game.finish_night()

  text = help()
  for place, outer in boats {
    for inner in boats[..place] {
      for (action, mover, sleeper) in [
        (Action.crossing, outer, inner),
        (Action.departure, inner, outer),
      ] {
        (rule, hours) = hours_by_the_help(action, inner, outer)
        charged = game.log.sum(entry => {
          event = entry.event
          if event.action != action or event.mover() != mover { return 0 }
          event.complaints
            .filter(each => event.boats[each.place] == sleeper)
            .sum(each => each.hours_lost)
        })

        expect charged == hours
        expect text.contains(rule.words)
        hours_in_all += hours
      }
    }
  }

  expect game.goodwill() == 30 - hours_in_all + game.log.count(entry => entry.gives_thanks)
  expect text.contains("Each such hour costs 1 goodwill")
}

test "the help says which to believe when the advice adds up to more than the quote" {
  var player = Player.new(App.new(172))
  screen = squeezed(player.press("4  "))
  expect screen.contains("► Doris") and screen.contains("▲ costs 0-4")
  expect screen.contains("(costs 0-2)") and screen.contains("(costs 0-3)")
  expect screen.contains("Thanks at stake: Doris, Aurora.")

  text = squeezed(player.press("?"))
  expect text.contains("The quote under a raft is the whole cost there")
  expect text.contains("The advice may add up to more, since not all of it can happen together.")
}

test "the advice adds up to the quote, or to more for the help's reason" (visits: [Visit; 5]) {
  (boats, text) = (boats_of(visits), help())
  for place, newcomer in boats {
    quoted = quote(boats, place, 0, [])
    (_, most_sleep) = sleep_range(boats[..place] + boats[place + 1..], newcomer, place, 0)
    advised = most_sleep + quoted.risks_thanks.count(is_at_stake => is_at_stake)
    expect advised >= quoted.most
    if advised > quoted.most { expect text.contains("The advice may add up to more") }
  }
}
