// What each stall is called, and how it looks.
import shading { Rgb, srgb }
import ./village { Stall }

table Trade  | title: Str      | hex: u32 {
  apples     | "Toffee Apples" | 0xff5a52
  ducks      | "Hook-a-Duck"   | 0xffd23f
  fortunes   | "Fortunes"      | 0xa08bff
  ices       | "Ices"          | 0x35d0e8
  coconuts   | "Coconut Shy"   | 0xa0e04a
  candyfloss | "Candyfloss"    | 0xff9ad5
  cider      | "Cider Press"   | 0xff9433
  puppets    | "Puppets"       | 0xe065f0
  tombola    | "Tombola"       | 0x559aff
  pickles    | "Pickles"       | 0x2fd69b
  pies       | "Hot Pies"      | 0xe8b47c
  fiddlers   | "Fiddlers"      | 0xff5f8f
}

pub fn name(stall: Stall) -> Str { Trade.all[stall].title }

pub fn color(stall: Stall) -> Rgb { srgb(Trade.all[stall].hex) }

// The red, green and blue of the same color, for a style sheet.
pub fn css_channels(stall: Stall) -> (u32, u32, u32) {
  hex = Trade.all[stall].hex
  (hex >> 16, (hex >> 8) & 0xff, hex & 0xff)
}
