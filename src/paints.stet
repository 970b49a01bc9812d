// The chart's colors, as numbers in the 256-color palette that nearly every terminal has.
import ./amounts { Glass }

// The scenery has no red, blue or violet in it, so that those always stand for figures.
pub table Scenery | code: u8 {
  sky             | 234
  lead            | 16
  stone           | 238
  mortar          | 236
  trim            | 246
  ground          | 235
  rope            | 180
  peg             | 222
  shutter         | 29
  slat            | 22
  lamplight       | 222
  sun             | 220
  chalk           | 255
  faint           | 246
}

pub table Shade | ruby: u8 | violet: u8 | blue: u8 {
  beam          | 125      | 97         | 25
  deep          | 124      | 92         | 26
  rich          | 160      | 129        | 27
  bright        | 197      | 135        | 33
  glowing       | 204      | 177        | 39
  lettering     | 204      | 177        | 75
}

pub type Paint = scenery(Scenery) | tinted(Glass, Shade)

// The glass that a code would be taken for. Codes from 16 to 231 have six levels each of red, green
// and blue, and the ones above are grays.
spec fn looks_like(code: Int) -> Glass? {
  if code > 231 { return none }

  (red, green, blue) = ((code - 16) / 36, (code - 16) / 6 % 6, (code - 16) % 6)
  if red > 2 * max(green, blue) { return :ruby }
  if blue > 2 * red and blue > green { return :blue }
  if min(red, blue) > green { :violet } else { none }
}

pub fn Paint.code(self) -> u8 {
  // A terminal's theme can make the first 16 codes any color at all.
  claim result >= 16
  claim match self {
    :scenery(_) => looks_like(result) is none
    :tinted(glass, _) => looks_like(result) == glass
  }

  match self {
    :scenery(scenery) => scenery.code
    :tinted(:ruby, shade) => shade.ruby
    :tinted(:violet, shade) => shade.violet
    :tinted(:blue, shade) => shade.blue
  }
}

// Returns the shade of a pane that gets `light`, from 0 to 20. Old glass is uneven, so the pane's
// place moves that up or down a little.
pub fn glass_shade(light: Int, column: Int, row: Int) -> Shade {
  flaw = (column * column * 3 + row * row * 5 + column * row * 7 + column) % 7 - 3
  match light + flaw {
    ..=5 => :deep
    6..=11 => :rich
    12..=17 => :bright
    else => :glowing
  }
}
