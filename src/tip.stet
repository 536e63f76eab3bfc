// The shape of a pencil's tip. It has eight faces, and the roll says which one is on the paper.
// There's no stored width: `nib` works it out from the wear and the roll each time.

pub const face_count = 8
pub const max_width = 6

// A face that's worn this far is down to the wood, and can't get any flatter.
pub const max_wear = 1000

pub type Face = Int where 0 <= it < face_count
pub type Turns = Int where -face_count < it < face_count
pub type Wear = Int where 0 <= it <= max_wear
pub type Width = Int where 1 <= it <= max_width

// The cells that touch the paper: `width` across the lane, by `length` along it.
pub data Nib { width: Width, length: Width }

pub data Tip { wear: [Wear; face_count] = [0; face_count], roll: Face = 0 }

// The width that a face draws when it's on the paper. Claims use this and `Tip.spec_length`, which
// share nothing with the code, so that a slip in `width_after` or `nib` can't change both.
pub spec fn face_width(wear: [Wear; face_count], face: Int) -> Int {
  beside = wear[(face + 1) % 8] + wear[(face + 7) % 8]
  flat = wear[face % 8] + beside / 4 + wear.sum() / 9
  if flat < 30 { return 1 }
  if flat < 75 { return 2 }
  if flat < 140 { return 3 }
  if flat < 230 { return 4 }
  if flat < 350 { 5 } else { 6 }
}

// Across the lane, a mark is as wide as the face that's on the paper.
pub spec fn Tip.spec_width(self) -> Int { face_width(@wear, @roll) }

// Along the lane, it's as long as the broader of the faces that are a quarter turn away.
pub spec fn Tip.spec_length(self) -> Int {
  max(face_width(@wear, @roll + 2), face_width(@wear, @roll + 6))
}

// What a snap leaves.
pub fn Tip.broken() -> Tip { Tip { wear: [max_wear; face_count] } }

pub fn Tip.is_fresh(self) -> Bool {
  claim result == every face in 0..8 { @wear[face] == 0 }

  @wear.all(amount => amount == 0)
}

// The face that would be on the paper after this many eighths of a turn.
fn Tip.face_after(self, turns: Int) -> Face { (@roll + turns).floor_mod(face_count) }

pub fn Tip.wear_after(self, turns: Int) -> Wear { @wear[@face_after(turns)] }

// A cone is thin near its point, so the first strokes broaden it the most.
table width_of(flat: Int) -> Width {
  ..30     => 1
  30..75   => 2
  75..140  => 3
  140..230 => 4
  230..350 => 5
  else     => 6
}

// The width of the line after this many eighths of a turn. A flat spreads into the faces next to
// it, and all wear blunts the whole point a little, so rolling can't put off sharpening for ever.
pub fn Tip.width_after(self, turns: Turns) -> Width {
  claim result == face_width(@wear, @roll + turns + 8)

  beside = @wear_after(turns - 1) + @wear_after(turns + 1)
  width_of(@wear_after(turns) + beside / 4 + @wear.sum() / 9)
}

pub fn Tip.width(self) -> Width {
  claim result == @spec_width()

  @width_after(0)
}

// A flat that's rolled a quarter turn lies along the lane, where it broadens only sideways strokes.
pub fn Tip.nib(self) -> Nib {
  claim result.width == @spec_width() and result.length == @spec_length()

  Nib { width: @width(), length: max(@width_after(-2), @width_after(2)) }
}

pub fn Tip.turn(edit self, turns: Turns) {
  // Rolling changes no wear, and gives the width that was forecast.
  claim @wear == old @wear and @roll == (old @roll + turns + 8) % 8
  claim @width() == (old self).width_after(turns)

  @roll = @face_after(turns)
}

pub spec fn is_worn_by(before: Tip, after: Tip, amount: Int) -> Bool {
  after.roll == before.roll and every face in 0..8 {
    added = if face == before.roll { amount } else { 0 }
    after.wear[face] == min(before.wear[face] + added, max_wear)
  }
}

pub fn Tip.wear_down(edit self, amount: Wear) {
  // Only the face on the paper wears, and writing never makes the line finer.
  claim is_worn_by(old self, self, amount)
  claim @width() >= (old self).width()

  @wear[@roll] = min(@wear[@roll] + amount, max_wear)
}

// Rolling is never a trap: of two faces, the one with no more wear on it or beside it is no
// broader.
pub proof fn a_fresher_edge_is_no_broader(worn: Tip, turns: Turns) {
  require every side in -1..=1 { worn.wear_after(turns + side) <= worn.wear_after(side) }

  claim worn.width_after(turns) <= worn.width()
}
