test "each rank starts at just its own score" {
  (score, below, title) = each(
    (1400, "Deckhand", "Dockhand"),
    (2000, "Dockhand", "Berthing Master"),
    (2500, "Berthing Master", "Harbormaster"),
    (2800, "Harbormaster", "Harbor Legend"),
  )

  expect rank(score - 1, 1)?.title == below and rank(score, 1)?.title == title
  expect next_rank(score - 1)?.title == title
}
