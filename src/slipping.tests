// Boats slipped into the Pierhead's raft in real weeks, played by key at 80 by 24.
import ./app { App }
import ./arrivals { schedule }
import ./game { Game }
import ./keyboard { Player, at_the_pierhead }
import ./reading { advice_on, check_morning, check_offer }
import ./samples { names }

// Tern Again's cost in week 121, if she and Elbow Room leave at these hours.
fn played_cost(elbow_room: Int, tern_again: Int) -> Int {
  var evenings = schedule(121)
  evenings[0][0].delay = elbow_room - evenings[0][0].earliest
  evenings[0][2].delay = tern_again - evenings[0][2].earliest
  goodwills = ["3", "4"].map(raft => {
    var player = Player.new(App { seed: 121, game: Game.new(evenings) })
    _ = player.press("4  {raft} ")
    _ = player.finish_week()
    player.app.game.goodwill()
  })

  goodwills[0] - goodwills[1]
}

test "her cheapest hour may be neither her first nor her last" {
  expect played_cost(7, 7) == 1 and played_cost(7, 6) > 1 and played_cost(7, 8) > 1
}

test "all of the advice shows with four boats outside her" {
  var player = at_the_pierhead(52)
  screen = player.press("    ")
  check_offer(screen, "[Walrus], Kittiwake, Juniper, Bedlam, Zephyr", "costs 7-17, $40")
  expect advice_on(screen) == [
    "Kittiwake's crossing wakes Walrus (1), who may wake them leaving (0-2).",
    "Juniper's crossing wakes Walrus (2), who may wake them leaving (0-2).",
    "Bedlam's crossing wakes Walrus (1), who may wake them leaving (0-2).",
    "Zephyr's crossing wakes Walrus (2), who may wake them leaving (0-2).",
    "Thanks at stake: Walrus, Juniper, Zephyr.",
  ]

  check_morning(player.press("  "), "Tuesday", 115, 17)
  expect names(player.app.game.raft(:pierhead).boats) == "Kittiwake Juniper Bedlam"
}
