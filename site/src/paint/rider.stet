// The swing, and Wren on it. She faces the future, which is to the right.
import ./pen { Pen, gold, ink, mix, scarlet }

pub const pivot_x = 800.0
pub const pivot_y = 580.0
pub const rope = 285.0

const skin = "#e9b48c"
const hair = "#4a2c25"

// The point that's `distance` from the pivot. `angle` is in radians, forward from straight down.
pub fn along_rope(angle: F64, distance: F64) -> (F64, F64) {
  (pivot_x + distance * angle.sin(), pivot_y + distance * angle.cos())
}

// `stretch` runs from -1, when she's tucked up at the back, to 1, when she's laid out at the front.
pub fn paint_swing(pen: Pen, angle: F64, stretch: F64, seconds: F64) {
  pen.oval(along_rope(angle, rope).0, 944, 58.0 - 24.0 * angle.abs(), 9, "rgb(60 40 30 / 0.22)")
  pen.at(pivot_x, pivot_y, turn: -angle, () => {
    pen.at(-18, rope, scale: 1.15, () => paint_wren(pen, angle, stretch, seconds))
    pen.line(0, 0, 0, rope, 4, "#f3e6c8")
    pen.disc(0, rope - 72.0, 7.5, skin)
  })

  pen.disc(pivot_x, pivot_y, 15, "#1f5c66")
  pen.disc(pivot_x, pivot_y, 6, gold)
}

pub fn paint_frame(pen: Pen) {
  for side in [-1.0, 1.0] {
    foot = pivot_x + side * 112.0
    pen.oval(foot, 953, 24, 7, "rgb(60 40 30 / 0.25)")
    pen.line(pivot_x, pivot_y, foot, 950, 13, "#1f5c66")
    pen.line(pivot_x - 2.0, pivot_y, foot - 2.0, 948, 4, "#3c8a92")
  }
}

// The origin is the middle of the seat.
fn paint_wren(pen: Pen, angle: F64, stretch: F64, seconds: F64) {
  kick = mix(0.55, -1.35, (stretch + 1.0) / 2.0)

  // She leans back to pump, but holds her head up however high she goes.
  lean = mix(0.0, -0.4, (stretch + 1.0) / 2.0) + 0.26 * angle
  paint_leg(pen, kick + 0.22 + 0.08 * (seconds * 2.0).sin(), "#2f3a5c")
  pen.rounded(-28, 0, 62, 9, 4, "#7a4a30")
  paint_leg(pen, kick, "#41507c")
  pen.at(-6, -8, turn: lean, () => {
    paint_scarf(pen, seconds)
    pen.shape("M-13-66Q0-72 13-66L22-14L36-6Q34 7 20 8H-20Q-26 6-23-8z", "#f7c33c")
    paint_head(pen, seconds)
    pen.rounded(-15, -73, 31, 12, 6, scarlet)
  })

  // Her hand stays on the rope, wherever her shoulder goes.
  (shoulder_x, shoulder_y) = (-6.0 + 54.0 * lean.sin(), -8.0 - 54.0 * lean.cos())
  pen.stroke("M{shoulder_x} {shoulder_y}Q{shoulder_x / 2.0 + 12.0} -36 15 -60", 11, "#e5a823")
}

fn paint_leg(pen: Pen, turn: F64, color: Str) {
  pen.line(0, -8, 38, -6, 15, color)
  pen.at(38, -6, turn: turn, () => {
    pen.line(0, 0, 0, 30, 13, color)
    pen.shape("M-8 22H8V38Q22 39 21 49H-8z", scarlet)
  })
}

fn paint_head(pen: Pen, seconds: F64) {
  pen.at(-17, -98, turn: 0.2 * (seconds * 3.0).sin(), () => {
    pen.shape("M2-4Q-22-16-38 10Q-14 16 2 6z", hair)
    pen.disc(0, 0, 5, scarlet)
  })

  pen.disc(0, -92, 22, hair)
  pen.shape("M21-98Q28-86 20-77Q10-66-3-73Q-9-84-1-92Q12-93 17-102z", skin)
  pen.disc(14, -89, 2.4, ink)
  pen.disc(8, -81, 4, "rgb(230 100 90 / 0.45)")
  pen.stroke("M14-78q3 2 6-1", 1.6, ink)
}

fn paint_scarf(pen: Pen, seconds: F64) {
  (near, far) = (7.0 * (seconds * 5.0).sin(), 9.0 * (seconds * 5.0 - 1.6).sin())
  pen.stroke("M-10-66Q-32 {near - 66.0} -48 {far / 2.0 - 58.0}T-82 {far - 56.0}", 10, scarlet)
}
