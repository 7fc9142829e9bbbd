// Each packet's color. All are dark enough to carry a white number.

pub fn of_packet(index: Size) -> Literal { palette(index % 12) }

table palette(position: Int) -> Literal {
  0    => "#cf3f3a"
  1    => "#2571c4"
  2    => "#b07d00"
  3    => "#23874f"
  4    => "#8a4fc7"
  5    => "#d9620f"
  6    => "#0b8d9e"
  7    => "#cc3f93"
  8    => "#71881a"
  9    => "#4a4fb0"
  10   => "#8f5b3c"
  else => "#58707f"
}
