// A key that's pressed once too often, or by mistake, mustn't spoil the week.
import ./app { App }
import ./keyboard { Player }

test "a second Enter on the morning's report or the logbook deals with no boat" {
  var player = Player.new(App.new(53))

  // Tuesday's first boat only fits the Pierhead, so try with that left selected too.
  report = player.press(" {each("1", "4")}xxxx ")
  expect report.contains("Tuesday morning") and player.press(" ") == report

  var tuesday = copy player.app.game
  tuesday.leave_morning()
  expect player.press("\r\r").contains("Tuesday evening") and player.app.game == tuesday
  expect player.press("l\r\r").contains("Waiting") and player.app.game == tuesday
}
