import ./samples { boat, names, raft_of }

test "a boat may lie on either side of one as heavy as itself, but not outside a lighter one" {
  raft = raft_of([boat("A", kind: :barge), boat("B", kind: :sloop), boat("C", kind: :sloop)])
  expect raft.places_for(boat("D", kind: :schooner)) == Places { innermost: 0, outermost: 0 }
  expect raft.places_for(boat("D", kind: :ketch)) == Places { innermost: 1, outermost: 1 }
  expect raft.places_for(boat("D", kind: :catamaran)) == Places { innermost: 1, outermost: 3 }
  expect raft.places_for(boat("D", kind: :dayboat)) == Places { innermost: 3, outermost: 3 }
}

test "a boat that slips in shifts the others out in the same order" {
  (place, order) = each((0, "D A B C"), (1, "A D B C"), (3, "A B C D"))
  var raft = raft_of(["A", "B", "C"].map(name => boat(name)))
  raft.tie(boat("D"), place, 0)
  expect names(raft.boats) == order
}

test "a boat may draw all the water there is, but no more" {
  var raft = Raft.new(20)
  expect raft.tie(boat("A", draft: 21), 0, 0) fails :too_shallow
  raft.tie(boat("B", draft: 20), 0, 0)
  expect names(raft.boats) == "B"
}

test "a boat that's there on Saturday night has to float in 0.3m less, whenever she comes" {
  tonight = each(0..7)
  last_night = each(tonight..7)
  most = if tonight <= 5 and last_night >= 5 { 17 } else { 20 }
  var raft = Raft.new(20)
  expect raft.tie(boat("A", draft: most + 1, last_night: last_night), 0, tonight) fails :too_shallow
  raft.tie(boat("B", draft: most, last_night: last_night), 0, tonight)
  expect names(raft.boats) == "B"
}

test "a raft holds five boats" {
  var raft = raft_of(["A", "B", "C", "D", "E"].map(name => boat(name)))
  expect raft.tie(boat("F"), each(0..=5), 0) fails :full
}

test "the others close up in the same order" {
  (place, left) = each((0, "B C D"), (1, "A C D"), (3, "A B C"))
  var raft = raft_of(["A", "B", "C", "D"].map(name => boat(name)))
  raft.cast_off(place)
  expect names(raft.boats) == left
}
