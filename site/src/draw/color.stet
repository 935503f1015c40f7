import ../rules/curves { ramp }

pub data Color { red: F64, green: F64, blue: F64 }
pub Color is vector

pub fn Color.new(hex: Int) -> Color {
  Color { red: F64((hex >> 16) & 255), green: F64((hex >> 8) & 255), blue: F64(hex & 255) }
}

pub fn Color.css(self, opacity: F64 = 1.0) -> Text {
  "rgb({@red.round()} {@green.round()} {@blue.round()} / {opacity.round_to(3)})"
}

pub fn Color.toward(self, other: Color, share: F64) -> Color { self + (other - self) * share }

// The color of one thing, at the start, the middle and the end of the morning.
pub data Tint { night: Color, twilight: Color, sunrise: Color }

pub fn Tint.new(night: Int, twilight: Int, sunrise: Int) -> Tint {
  Tint { night: Color(night), twilight: Color(twilight), sunrise: Color(sunrise) }
}

pub fn Tint.at(self, dawn: F64) -> Color {
  @night.toward(@twilight, ramp(dawn, 0.0, 0.6)).toward(@sunrise, ramp(dawn, 0.5, 1.0))
}

expect Color(0x10ff20) == Color { red: 16.0, green: 255.0, blue: 32.0 }
expect Tint(1, 2, 3).at(0.0) == Color(1) and Tint(1, 2, 3).at(1.0) == Color(3)
