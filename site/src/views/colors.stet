// Each packet's color. All are dark enough to carry a white number.
import colors as mixing { Color }
import ../desk
import ../map/shading { usual_shades }

pub fn of_packet(index: Size) -> Color { of_shade(desk.shades[index]) }

pub fn of_shade(shade: Size) -> Color {
  if shade < usual_shades {
    return mixing.parse(palette(shade)) else panic("it's a color")
  }

  // These are darker than the usual ones, and each is a golden angle on from the last.
  hue = 2.4 * F64(shade)
  mixing.oklab(0.38, 0.1 * hue.cos(), 0.1 * hue.sin())
}

table palette(position: Int) -> Str {
  0    => "#cf3f3a"
  1    => "#2571c4"
  2    => "#b07d00"
  3    => "#23874f"
  4    => "#8a4fc7"
  5    => "#d9620f"
  6    => "#0b8d9e"
  7    => "#cc3f93"
  8    => "#71881a"
  9    => "#4a4fb0"
  10   => "#8f5b3c"
  else => "#58707f"
}
