// The colors that several parts of the picture share.
import ../rules/music { Sign }

pub data Color { rgb: u32, opacity: F64 = 1.0 }

pub fn Color.new(rgb: u32) -> Color { Color { rgb } }

pub fn Color.faded(self, share: F64) -> Color { Color { ..self, opacity: @opacity * share } }

pub fn Color.css(self) -> Text {
  "#{@rgb.hex(6)}{(@opacity * 255.0).to_int_clamped(0, 255).hex(2)}"
}

pub const night = Color(0x080714)
pub const white = Color(0xffffff)
pub const rain = Color(0xb4d2ff)
pub const lamplight = Color(0xffe2a6)

// The neon tubes run through the rainbow, as the signs run up the scale.
pub const red = Color(0xff4757)
pub const orange = Color(0xff8c32)
pub const yellow = Color(0xffd93d)
pub const green = Color(0x3dffa2)
pub const cyan = Color(0x35e0ff)
pub const blue = Color(0x6e8eff)
pub const pink = Color(0xff5fcf)
pub const violet = Color(0xc9a2ff)

pub fn neon_of(sign: Sign) -> Color {
  [red, orange, yellow, green, cyan, blue, pink, violet][Int(sign)]
}
