// Returns how many cells were written when the point snapped, or none if it held.
fn write_cells(edit pencil: Pencil, cells: Int, pressure: Pressure) -> Int? {
  for written in 1..=cells {
    if pencil.write(pressure) { return written }
  }

  none
}

test "a fresh point that's pressed hard snaps, and leaves a shorter pencil with a broken tip" {
  var pencil = Pencil.new()
  expect write_cells(edit pencil, 100, :hard) == 12
  expect pencil.length == 165 and pencil.tip == Tip.broken()
}

test "a point two cells wide lasts longer, and a blunter one never snaps" {
  var pencil = Pencil { tip: Tip { wear: [28, 0, 0, 0, 0, 0, 0, 0] }, strain: 40 }
  expect write_cells(edit pencil, 100, :hard) == 9

  pencil = Pencil { tip: Tip { wear: [70, 0, 0, 0, 0, 0, 0, 0] }, strain: 99 }
  expect write_cells(edit pencil, 2000, :hard) is none
}

test "easing off lets the strain go" {
  var pencil = Pencil.new()
  expect write_cells(edit pencil, 10, :hard) is none and pencil.strain == 88
  expect write_cells(edit pencil, 18, :light) is none and pencil.strain == 0
}

test "pressing hard wears the tip three times as fast" {
  var light = Pencil.new(), hard = Pencil.new()
  _ = write_cells(edit light, 15, :light)
  _ = write_cells(edit hard, 5, :hard)
  expect light.tip == hard.tip
}

test "a sharpened point has none of the old one's strain, and lasts as long as a new one" {
  var pencil = Pencil.new()
  expect write_cells(edit pencil, 11, :hard) is none and pencil.sharpen()
  expect pencil.strain == 0 and write_cells(edit pencil, 100, :hard) == 12
}

test "a fresh tip isn't sharpened" {
  var pencil = Pencil.new()
  expect not pencil.sharpen() and pencil.length == 170
}

test "eight sharpenings take a pencil down to the stub, which still writes" {
  var pencil = Pencil.new()
  for left in reverse 0..8 {
    _ = pencil.write(:light)
    expect pencil.sharpen() and pencil.length == 50 + 15 * left
    expect pencil.sharpenings_left() == left
  }

  expect write_cells(edit pencil, 100, :hard) == 12
  expect pencil.length == 50 and not pencil.sharpen()
}

test "the last sharpening takes what's left above the stub" {
  var pencil = Pencil { length: 55, tip: Tip.broken() }
  expect pencil.sharpenings_left() == 1
  expect pencil.sharpen() and pencil.is_stub()
}
