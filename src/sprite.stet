// What a pencil looks like, at any angle.
import ./cup { Driver }
import ./pencil { Pencil }
import ./picture { Paint }

// A barrel's bright and shaded sides.
pub table barrel(driver: Driver) -> (Paint, Paint) {
  :player           => (:yellow, :dark_yellow)
  :computer(:dash)  => (:blue, :dark_blue)
  :computer(:miser) => (:violet, :dark_violet)
  :computer(:prim)  => (:green, :dark_green)
}

// In pixels.
const radius = 1.6
const cone_length = 4.0

// The paint at a point that's `along` pixels from the tip toward the eraser, and `across` pixels
// from the lead. It's none if the pencil, which is `size` pixels long, isn't there.
pub fn paint(driver: Driver, held: Pencil, size: F64, along: F64, across: F64) -> Paint? {
  if along < 0.0 or along >= size or across.abs() > min(radius, 0.4 + along * 0.4) { return none }
  if along < 1.5 { return :light_lead }
  if along < cone_length { return :wood }
  if along >= size - 2.0 { return :eraser }
  if along >= size - 3.0 { return :metal }

  // The stripes change sides as the pencil rolls.
  (bright, shaded) = barrel(driver)
  if (across > 0.5) == (held.tip.roll % 2 == 0) { shaded } else { bright }
}
