pub data Color { red: F64, green: F64, blue: F64 }

// A color as it's written in CSS, such as 0xffaa00.
pub fn hex(code: Int) -> Color {
  Color { red: F64((code >> 16) & 255), green: F64((code >> 8) & 255), blue: F64(code & 255) }
}

// The reader's side of the fence is always amber, and the other side is always pale blue.
pub const amber = hex(0xf2a444)
pub const ghost = hex(0xa9dbe6)

// This picks out a rider who repeats an earlier ride.
pub const rose = hex(0xff8fb1)

pub fn mix(from: F64, to: F64, amount: F64) -> F64 { from + (to - from) * amount }

pub fn Color.toward(self, other: Color, amount: F64) -> Color {
  Color {
    red: mix(@red, other.red, amount),
    green: mix(@green, other.green, amount),
    blue: mix(@blue, other.blue, amount),
  }
}

pub fn Color.css(self, opacity: F64 = 1.0) -> Text {
  "rgb({@red.round()} {@green.round()} {@blue.round()} / {opacity.to_fixed(3)})"
}

expect hex(0x204060).toward(hex(0x406080), 0.5) == hex(0x305070)
