// Colors, and when two of them can be told apart.

// This is far more than the difference between two floorboards, so that a change which counts as
// plain is still plain in the shadows behind the walls.
const plain_contrast = 100

pub data Color { red: u8, green: u8, blue: u8 }

// Takes a color as it's written in CSS, such as 0xffd700 for gold.
pub fn Color.new(hex: Int) -> Color {
  Color { red: u8.wrap(hex >> 16), green: u8.wrap(hex >> 8), blue: u8.wrap(hex) }
}

pub fn Color.is_plainly_unlike(self, other: Color) -> Bool {
  // The number is written out, so that changing `plain_contrast` alone can't change the rule.
  spec channels = [(@red, other.red), (@green, other.green), (@blue, other.blue)]
  claim result == (channels.sum(((a, b)) => Int(max(a, b) - min(a, b))) >= 100)
  claim if result { self != other }

  gap(@red, other.red) + gap(@green, other.green) + gap(@blue, other.blue) >= plain_contrast
}

fn gap(a: Int, b: Int) -> Int { (a - b).abs() }
