// A pencil: its length, its tip, and the strain that pressing hard puts on a fine point.
import bytes { Bytes }
import ./tip { Tip, Turns, Width, face_width, is_worn_by }

// Lengths are in millimeters.
pub const new_length = 170
pub const stub_length = 50
pub const sharpening_length = 15
const snap_length = 5

pub const breaking_strain = 100

pub type Length = Int where stub_length <= it <= new_length
type Strain = Int where 0 <= it < breaking_strain

pub table Pressure | wear: tip.Wear {
  light            | 1
  hard             | 3
}

pub type Pencil {
  pub readonly length: Length = new_length,
  pub readonly tip: Tip = Tip {},
  pub readonly strain: Strain = 0,
}
  // A pencil never gets longer.
  claim every method { @length <= old @length }

pub Pencil is Bytes

pub fn Pencil.new() -> Pencil { Pencil {} }

pub fn Pencil.is_stub(self) -> Bool { @length == stub_length }

// Whether pressing hard would strain the point.
pub fn Pencil.is_fine(self) -> Bool {
  claim result == (@tip.spec_width() <= 2)

  strain_change(:hard, @tip.width()) > 0
}

pub fn Pencil.sharpenings_left(self) -> Int { (@length - stub_length).ceil_div(sharpening_length) }

pub fn Pencil.roll(edit self, turns: Turns) {
  // Rolling is free, and mends nothing.
  claim @tip.roll == (old @tip.roll + turns + 8) % 8
  claim @tip.wear == old @tip.wear and @length == old @length and @strain == old @strain

  @tip.turn(turns)
}

// Returns false for a stub, and for a fresh tip, on which a sharpening would be wasted.
pub fn Pencil.sharpen(edit self) -> Bool {
  claim result == (old @length > stub_length and not (old @tip).is_fresh())
  claim if not result { self == old self }

  // No length goes for nothing.
  claim if result { @tip.nib() == tip.Nib { width: 1, length: 1 } }

  // It takes 15 mm, or what's left above the stub, and all of the old point's wear and strain.
  claim if result {
    @length == max(old @length - 15, 50) and @tip.is_fresh() and @strain == 0
  }

  if @is_stub() or @tip.is_fresh() { return false }
  @shorten(sharpening_length)
  self = @with_fresh_point()
  true
}

// What a sharpening leaves, once its length has been taken.
pub fn Pencil.with_fresh_point(self) -> Pencil { Pencil { length: @length } }

// This pencil as it was earlier, except that no length that has been spent comes back.
pub fn Pencil.restored(self, earlier: Pencil) -> Pencil { Pencil { ..earlier, length: @length } }

// The strain that one cell of writing adds, or takes away.
table strain_change(pressure: Pressure, width: Width) -> Int {
  :hard | 1 => 9
  :hard | 2 => 7
  _     | _ => -5
}

// A fine point that's pressed hard gains strain, and any other writing lets it go.
spec fn Pencil.strain_after(self, pressure: Pressure) -> Int {
  if pressure is :light or @tip.spec_width() > 2 { return max(@strain - 5, 0) }
  @strain + if @tip.spec_width() == 1 { 9 } else { 7 }
}

// Wears the tip by one cell of writing, and returns whether the point snapped.
pub fn Pencil.write(edit self, pressure: Pressure) -> Bool {
  // Only a fine point that's pressed hard can snap, and nothing else here costs any length.
  claim if result { pressure == :hard and (old @tip).spec_width() <= 2 }
  claim if not result { @length == old @length }

  // Writing is never a way to get a finer line.
  claim @tip.spec_width() >= (old @tip).spec_width()

  // A snap comes just when the strain is full. It takes 5 mm, and leaves no face that's any use.
  claim result == ((old self).strain_after(pressure) >= 100)
  claim if result {
    @length == max(old @length - 5, 50)
      and @strain == 0
      and every face in 0..8 { face_width(@tip.wear, face) == 6 }
  }

  // Otherwise the face on the paper wears, and no other.
  claim if not result {
    @strain == (old self).strain_after(pressure)
      and is_worn_by(old @tip, @tip, if pressure is :hard { 3 } else { 1 })
  }

  strain = @strain + strain_change(pressure, @tip.width())
  if strain >= breaking_strain {
    @shorten(snap_length)
    @tip = Tip.broken()
    @strain = 0
    return true
  }

  @strain = max(strain, 0)
  @tip.wear_down(pressure.wear)
  false
}

fn Pencil.shorten(edit self, cut: Size) { @length = max(@length - cut, stub_length) }
