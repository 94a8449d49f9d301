// Small tools that all of the drawing shares.
import browser
import math { tau }

pub type Pen = CanvasRenderingContext2D

pub data Color { red: F64, green: F64, blue: F64 }

// Takes a color as CSS writes it, so 0xff8000 is orange.
pub fn Color.new(hex: u32) -> Color {
  Color { red: F64(hex >> 16), green: F64((hex >> 8) & 0xff), blue: F64(hex & 0xff) }
}

pub fn Color.toward(self, other: Color, share: F64) -> Color {
  Color {
    red: mix(@red, other.red, share),
    green: mix(@green, other.green, share),
    blue: mix(@blue, other.blue, share),
  }
}

pub fn Color.css(self, alpha: F64 = 1.0) -> Text {
  "rgb({@red.round()} {@green.round()} {@blue.round()} / {alpha.to_fixed(3)})"
}

pub fn mix(from: F64, to: F64, share: F64) -> F64 { from + (to - from) * share }

// Closes part of the gap to a goal, at a pace that doesn't depend on the frame rate.
pub fn ease(value: F64, goal: F64, amount: F64) -> F64 { mix(goal, value, (-amount).exp()) }

pub fn one_if(condition: Bool) -> F64 {
  if condition { 1.0 } else { 0.0 }
}

pub fn fraction(x: F64) -> F64 { x - x.floor() }

// A number from 0 to 1 that looks random, but is the same in every frame.
pub fn scatter(index: Int, salt: Int) -> F64 {
  fraction((F64(index) * 12.9898 + F64(salt) * 78.233).sin() * 43758.5453)
}

pub fn outline(pen: Pen, points: [(F64, F64)]) {
  for i, (x, y) in points {
    if i == 0 { pen.move_to(x, y) } else { pen.line_to(x, y) }
  }
}

pub fn fill_shape(pen: Pen, points: [(F64, F64)]) {
  pen.begin_path()
  outline(pen, points)
  pen.fill()
}

pub fn fill_oval(pen: Pen, x: F64, y: F64, across: F64, down: F64) {
  pen.begin_path()
  pen.ellipse(x, y, max(across, 0.0), max(down, 0.0), 0, 0, tau)
  pen.fill()
}

pub fn fill_drop(pen: Pen, x: F64, y: F64, radius: F64) {
  pen.begin_path()
  pen.move_to(x, y - radius * 2.2)
  pen.arc(x, y, radius, -0.5, tau / 2.0 + 0.5)
  pen.fill()
}

pub fn fade_down(pen: Pen, top: F64, bottom: F64, from: Str, to: Str) -> CanvasGradient {
  gradient = pen.create_linear_gradient(0, top, 0, bottom)
  gradient.add_color_stop(0, from)
  gradient.add_color_stop(1, to)
  gradient
}
