// Each part has a color of its own, for its glow, its tag and its place in the charts.
import ../rules/parts { PartId }

pub data Color { red: u8, green: u8, blue: u8 }

pub table color_of(part: PartId) -> Color {
  0    => Color { red: 94, green: 214, blue: 255 }
  1    => Color { red: 255, green: 176, blue: 66 }
  2    => Color { red: 132, green: 232, blue: 150 }
  3    => Color { red: 255, green: 128, blue: 170 }
  4    => Color { red: 184, green: 156, blue: 255 }
  else => Color { red: 238, green: 230, blue: 110 }
}
