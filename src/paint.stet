// The colors that the screens share.
import extra/tui { Color, Style }

pub data Rgb { red: Int, green: Int, blue: Int }

pub fn rgb(hex: Int) -> Rgb {
  Rgb { red: hex >> 16, green: (hex >> 8) & 255, blue: hex & 255 }
}

// Returns the color that's `percent` of the way to `other`.
pub fn Rgb.toward(self, other: Rgb, percent: Int) -> Rgb {
  Rgb {
    red: @red + (other.red - @red) * percent / 100,
    green: @green + (other.green - @green) * percent / 100,
    blue: @blue + (other.blue - @blue) * percent / 100,
  }
}

pub fn Rgb.color(self) -> Color { :rgb(u8(@red), u8(@green), u8(@blue)) }

// The same scale colors the readings on the map and a loaf's chart.
pub fn of_heat(degrees: Int) -> Rgb {
  rgb(match degrees {
    ..=39 => 0x8fc1f0
    40..=59 => 0xb9e0c9
    60..=84 => 0xffe066
    85..=99 => 0xffa23e
    else => 0xff6b6b
  })
}

pub const heading = Style { color: :yellow, bold: true }
pub const faint = Style { dim: true }
pub const warning = Style { color: :red, bold: true }

expect rgb(0x002040).toward(rgb(0x642000), 50).color() == :rgb(50, 32, 32)
