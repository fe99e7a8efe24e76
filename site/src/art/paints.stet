import ../rules/colors { Color }

pub const walnut = Color(0x5b3520)
pub const mahogany = Color(0x823f26)
pub const oak = Color(0xb5813f)
pub const ebony = Color(0x241c1e)
pub const ivory = Color(0xf8f0dc)
pub const marble = Color(0xd9d4ca)
pub const plaster = Color(0x3d2430)
pub const gold = Color(0xe8b84a)
pub const brass = Color(0xc99733)
pub const copper = Color(0xd4743c)
pub const iron = Color(0x2b3138)
pub const steel = Color(0xa9b8c2)
pub const leaf = Color(0x4c8f45)
pub const dark_leaf = Color(0x2c6238)
pub const clay = Color(0xb85c38)
pub const flame = Color(0xff8a26)
pub const candlelight = Color(0xffe08a)
pub const spark = Color(0x8ff0ff)
pub const acid = Color(0x8df25c)
pub const potion = Color(0xf26fd8)
pub const blueprint = Color(0x2f6fc4)

// A cloth for upholstery or a rug, in its shadow and its light.
pub data Cloth { dark: Color, light: Color }

pub const cloths = [
  Cloth { dark: Color(0x861c2e), light: Color(0xb93445) },
  Cloth { dark: Color(0x14595c), light: Color(0x23857f) },
  Cloth { dark: Color(0x263b73), light: Color(0x3f5ea6) },
  Cloth { dark: Color(0x5a2a62), light: Color(0x864a8e) },
  Cloth { dark: Color(0x3c5a24), light: Color(0x62873a) },
]
