// The canvas's colors. The yard is a model with its own light, so they're the same in dark mode.
import colors as page_colors
import ../rules/fall { Height }

pub data Color { red: Int, green: Int, blue: Int }

pub fn rgb(hex: Int) -> Color {
  Color { red: hex >> 16, green: (hex >> 8) & 255, blue: hex & 255 }
}

pub fn Color.css(self, opacity: F64 = 1.0) -> Text { "rgb({@red} {@green} {@blue} / {opacity})" }

// An element's style takes one of Stet's colors, and not the text that the canvas does.
pub fn Color.for_style(self) -> page_colors.Color {
  page_colors.rgb(u8(@red), u8(@green), u8(@blue))
}

pub fn Color.lit(self, light: F64) -> Color {
  Color { red: scaled(@red, light), green: scaled(@green, light), blue: scaled(@blue, light) }
}

fn scaled(channel: Int, light: F64) -> Int { (F64(channel) * light).to_int_clamped(0, 255) }

pub const ink = rgb(0x33261f)
pub const graphite = rgb(0x39414d)
pub const yellow = rgb(0xf2c230)
pub const paper = rgb(0xfffaf0)
pub const clay = rgb(0xe8d3ab)
pub const grass = rgb(0x5f7847)
pub const soil = rgb(0x7a563c)
pub const brick = rgb(0xb9553a)
pub const good = rgb(0x2c7048)
pub const bad = rgb(0xc62828)

// Each chimney has its own paint, so that falls which cross can be told apart.
pub table paint_for(height: Height) -> Color {
  3    => rgb(0xb8730a)
  4    => rgb(0x1f7f8c)
  5    => rgb(0x8a4a9e)
  6    => rgb(0x3764b8)
  7    => rgb(0xb8437a)
  8    => rgb(0x6f7a1a)
  else => rgb(0x54505e)
}
