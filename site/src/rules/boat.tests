fn verdict(bow: Int, stern: Int) -> Verdict {
  judge(Ends { bow, stern }, Ends { bow: 4, stern: 9 })
}

test "air has to outweigh the load, and not just equal it" {
  expect verdict(0, 0) == :too_heavy(Ends { bow: 4, stern: 9 }, 1)
  expect verdict(4, 9) == :too_heavy(Ends { bow: 0, stern: 0 }, 1)
  expect verdict(5, 9) == :lifts
}

test "evenness is measured by the air that each end has to spare" {
  expect verdict(6, 9) == :lifts and verdict(4, 11) == :lifts
  expect verdict(7, 9) == :stern_down(1) and verdict(4, 12) == :bow_down(1)
  expect verdict(9, 9) == :stern_down(3)
}

test "an end needs more than its load once the other has over 2 to spare" {
  expect verdict(6, 0) == :too_heavy(Ends { bow: 0, stern: 9 }, 0)
  expect verdict(7, 0) == :too_heavy(Ends { bow: 0, stern: 10 }, 0)
  expect verdict(0, 13) == :too_heavy(Ends { bow: 6, stern: 0 }, 0)
}

test "a light end can be filled past balancing" {
  (load, room) = (Ends { bow: 4, stern: 9 }, Ends { bow: 18, stern: 18 })
  expect not is_past_balancing(Ends { bow: 15, stern: 0 }, load, room)
  expect is_past_balancing(Ends { bow: 16, stern: 0 }, load, room)
  expect is_past_balancing(Ends { bow: 0, stern: 16 }, Ends { bow: 9, stern: 4 }, room)
}
