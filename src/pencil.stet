// A pencil: its length, its tip, and the strain that pressing hard puts on a fine point.
import ./tip { Tip, Turns, Width }

// Lengths are in millimeters.
pub const new_length = 170
pub const stub_length = 50
pub const sharpening_length = 15
const snap_length = 5

pub const breaking_strain = 100

pub type Length = Int where stub_length <= it <= new_length
type Strain = Int where 0 <= it < breaking_strain

pub table Pressure | wear: tip.Wear {
  light            | 1
  hard             | 3
}

pub type Pencil {
  pub readonly length: Length = new_length,
  pub readonly tip: Tip = Tip {},
  pub readonly strain: Strain = 0,
}
  // A pencil never gets longer.
  claim every method { @length <= old @length }

pub fn Pencil.new() -> Pencil { Pencil {} }

pub fn Pencil.is_stub(self) -> Bool { @length == stub_length }

// Whether pressing hard would strain the point.
pub fn Pencil.is_fine(self) -> Bool { strain_change(:hard, @tip.width()) > 0 }

pub fn Pencil.sharpenings_left(self) -> Int { (@length - stub_length).ceil_div(sharpening_length) }

pub fn Pencil.roll(edit self, turns: Turns) { @tip.turn(turns) }

// Returns false for a stub, and for a fresh tip, on which a sharpening would be wasted.
pub fn Pencil.sharpen(edit self) -> Bool {
  claim result == (old @length > stub_length and not (old @tip).is_fresh())

  // No fresh point comes free, and no length goes for nothing.
  claim if result {
    @length < old @length and @tip.nib() == tip.Nib { width: 1, length: 1 }
  }

  claim if not result { self == old self }

  if @is_stub() or @tip.is_fresh() { return false }
  @shorten(sharpening_length)
  @tip = Tip {}
  @strain = 0
  true
}

// The strain that one cell of writing adds, or takes away.
table strain_change(pressure: Pressure, width: Width) -> Int {
  :hard | 1 => 9
  :hard | 2 => 7
  _     | _ => -5
}

// Wears the tip by one cell of writing, and returns whether the point snapped.
pub fn Pencil.write(edit self, pressure: Pressure) -> Bool {
  // Only a fine point that's pressed hard can snap, and nothing else here costs any length.
  claim if result { pressure == :hard and (old @tip).width() <= 2 }
  claim if not result { @length == old @length }

  // Writing is never a way to get a finer line.
  claim @tip.width() >= (old @tip).width()

  strain = @strain + strain_change(pressure, @tip.width())
  if strain >= breaking_strain {
    @shorten(snap_length)
    @tip = Tip.broken()
    @strain = 0
    return true
  }

  @strain = max(strain, 0)
  @tip.wear_down(pressure.wear)
  false
}

fn Pencil.shorten(edit self, cut: Size) { @length = max(@length - cut, stub_length) }
