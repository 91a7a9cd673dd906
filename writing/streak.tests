fn two_pieces() -> Streak {
  var streak = Streak.new()
  streak.restart(Piece { offset: 100, length: 8, sequence: 5, address: 40 })
  streak.aim_at(Piece { offset: 164, length: 8, sequence: 7, address: 48 })
  expect streak.extend(164, 8, 7)
  streak
}

test "a streak that hasn't started takes nothing" (offset: Size, length: Length) {
  var streak = Streak.new()
  expect not streak.extend(offset, length, 0) and streak.end() is none
}

test "a piece that's in step joins the streak" {
  var streak = two_pieces()
  expect streak.extend(228, 8, 9)
  expect streak.end()?.last() == Piece { offset: 228, length: 8, sequence: 9, address: 56 }
}

test "a piece that's off by one in any way is refused, and can't change the steps" {
  var streak = two_pieces()
  (offset, length, sequence) = each((229, 8, 9), (228, 7, 9), (228, 8, 8))
  streak.aim_at(Piece { offset, length, sequence, address: 56 })
  expect not streak.extend(offset, length, sequence)
  expect streak == two_pieces()
}

test "a streak takes several pieces at once only if they're all in step" {
  var streak = two_pieces()
  first = Piece { offset: 228, length: 8, sequence: 9, address: 56 }
  rest = Entry { first, step: streak.step(), count: 5 }
  expect not streak.join(Entry { ..rest, step: Step { ..rest.step, sequence: 3 } })
  expect not streak.join(rest.slice(1, 5))
  expect streak.join(rest) and streak.extend(548, 8, 19) and streak.count == 8
}
