// The waiting list, the captions under the rafts, and the keys that choose a boat and deal with
// her.
import ./keyboard { Player, down, four_boats, left, playing, right, up }
import ./reading { caption_row_on, caption_runs_on, keys_on, squeezed }
import ./samples { boat, names }

test "a waiting boat's size, draft, bedtime, hours and fee are shown" {
  var player = playing([boat("Petrel", :ketch, 18, :old_salts, last_night: 1, earliest: 5)])
  expect player.press("")
    .contains("► Petrel       12t ketch       1.8m   old salts  10pm     Wed 5-7am    $40 ×2")
}

test "each raft has its own caption, whichever is selected" {
  var player = playing([
    boat("Eider", :dayboat, crew: :band),
    boat("Wren"),
    boat("Mabel", crew: :revelers),
    boat("Caper", draft: 15, crew: :students),
  ])

  expect caption_row_on(player.press("2 3 4 1"))
    == "  ▲ too shallow ▲       costs 2, $10          costs 3            all quiet"
  expect caption_row_on(player.press("3"))
    == "    too shallow         costs 2, $10        ▲ costs 3 ▲          all quiet"
}

test "a caption is green if it's quiet, yellow if it may cost and red if it's refused" {
  var player = playing([boat("Wren", earliest: 7), boat("Caper", draft: 15)])
  captions = caption_runs_on(player.look("2 1")).filter(run => not run.text.is_blank())
  expect captions.map(run => "{run.style.color}: {squeezed(run.text)}")
    == ["red: ▲ too shallow ▲", "yellow: costs 0-2", "green: all quiet all quiet"]
}

test "the arrows and digits choose a boat and a raft, and wrap around" {
  var player = four_boats()
  _ = player.press("{up}{left} {down}{right}{right} 2 ")
  expect names(player.app.game.raft(:pierhead).boats) == "C"
  expect names(player.app.game.raft(:chandlery).boats) == "B A"
}

test "Space ties the boat up, as the line of keys says, and Enter does nothing" {
  var player = Player.new(App.new(53))
  screen = player.press("")
  expect keys_on(screen).contains("Space tie up") and not screen.contains("Enter")
  expect player.press("\r") == screen and player.app == App.new(53)

  _ = player.press(" ")
  expect names(player.app.game.raft(:slipway).boats) == "Yonder"
}

test "x sends the selected boat away" {
  var player = four_boats()
  _ = player.press("{down}x")
  expect names(player.app.game.queue) == "A C D"
}

test "the selection goes back to the first boat, so it's never past the last" {
  var player = playing(["A", "B", "C"].map(name => boat(name)))
  expect player.press("{up}{each("x", " ")}").contains("► A")
}
