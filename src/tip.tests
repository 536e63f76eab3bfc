fn worn(amount: Wear) -> Tip {
  var tip = Tip {}
  tip.wear_down(amount)
  tip
}

test "a fresh tip marks one cell at every roll" {
  expect Tip { roll: each(0..face_count) }.nib() == Nib { width: 1, length: 1 }
}

test "a broken tip is as broad as can be at every roll" {
  expect Tip { ..Tip.broken(), roll: each(0..face_count) }.nib() == Nib { width: 6, length: 6 }
}

test "writing broadens the line a cell at a time" {
  expect [0, 26, 27, 68, 126, 207, 315].map(amount => worn(amount).width()) == [1, 1, 2, 3, 4, 5, 6]
}

test "a flat is broad in one direction, and a quarter turn presents a fresh edge" {
  var tip = worn(150)
  expect tip.nib() == Nib { width: 4, length: 1 }
  tip.turn(each(-2, 2))
  expect tip.nib() == Nib { width: 1, length: 4 }
}

test "a flat spreads into the faces next to it" {
  expect List.filled_by(8, turns => worn(150).width_after(turns)) == [4, 2, 1, 1, 1, 1, 1, 2]
}

test "enough writing on one face leaves no fine edge" {
  expect worn(400).width_after(each(0..face_count)) > 1
}

test "eight turns either way bring the same face back" (start: Tip, is_forward: Bool) {
  var tip = start
  for _ in 0..8 {
    tip.turn(if is_forward { 1 } else { -1 })
  }

  expect tip == start
}
