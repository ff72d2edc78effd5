import ./samples { boat, names, raft_of }

test "a boat may lie outside one as heavy as itself, but not outside a lighter one" {
  var raft = raft_of([boat("A", kind: :barge), boat("B", kind: :sloop)])
  expect raft.tie(boat("C", kind: :ketch)) fails :too_heavy
  raft.tie(boat("D", kind: :catamaran))
  expect names(raft.boats) == "A B D"
}

test "a boat may draw all the water there is, but no more" {
  var raft = Raft.new(20)
  expect raft.tie(boat("A", draft: 21)) fails :too_shallow
  raft.tie(boat("B", draft: 20))
  expect names(raft.boats) == "B"
}

test "a raft holds five boats" {
  var raft = raft_of(["A", "B", "C", "D", "E"].map(name => boat(name)))
  expect raft.tie(boat("F")) fails :full
}

test "the others close up in the same order" {
  (place, left) = each((0, "B C D"), (1, "A C D"), (3, "A B C"))
  var raft = raft_of(["A", "B", "C", "D"].map(name => boat(name)))
  raft.cast_off(place)
  expect names(raft.boats) == left
}
