const gray = Color { red: 120, green: 120, blue: 120 }

fn is_unlike_gray(red: u8, green: u8, blue: u8) -> Bool {
  gray.is_plainly_unlike(Color { red, green, blue })
}

// In the last two, red rises while green falls, and those mustn't cancel.
test is_unlike_gray {
  220, 120, 120 => true
  219, 120, 120 => false
  120, 20, 120  => true
  120, 21, 120  => false
  120, 120, 220 => true
  120, 120, 219 => false
  160, 80, 140  => true
  160, 80, 139  => false
}

expect Color(0x123456) == Color { red: 0x12, green: 0x34, blue: 0x56 }
