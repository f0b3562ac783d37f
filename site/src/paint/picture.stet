// The whole picture: today's street, with another time opening out from the swing as it rises.
import math { pi }
import ../rules/calendar { Reach }
import ../rules/street { Street }
import ../rules/swing { Stop }
import ./pen { Pen, cream, gold, mix }
import ./rider { along_rope, pivot_x, rope }
import ./scene { paint_street }

// The swing's angle at a stop, in radians forward from straight down.
pub fn angle_of(stop: Stop) -> F64 {
  match stop {
    :rest => 0.0
    :back(reach) => -rise(reach)
    :front(reach) => rise(reach)
  }
}

fn rise(reach: Reach) -> F64 { (26.0 + 11.0 * F64(Int(reach))).to_radians() }

// Where she is between two stops. `near` is the one on her side of the arc, and `depth` is how far
// she has risen toward it, from 0 to 1.
pub data Pose { angle: F64, near: Stop, depth: F64 }

pub fn pose_between(from: Stop, to: Stop, progress: F64) -> Pose {
  angle = mix(angle_of(from), angle_of(to), (1.0 - (progress * pi).cos()) / 2.0)
  near = if to == :rest or angle * angle_of(from) > 0.0 { from } else { to }
  depth = if near == :rest { 0.0 } else { (angle / angle_of(near)).clamp(0.0, 1.0) }
  Pose { angle, near, depth }
}

// `far_street` is the view from the stop that she's near.
pub fn paint_picture(pen: Pen, pose: Pose, today: Street, far_street: Street, seconds: F64) {
  opening = ((pose.depth - 0.25) / 0.72).clamp(0.0, 1.0)
  if opening < 1.0 { paint_street(pen, today, seconds) }
  if opening > 0.0 {
    (x, y) = along_rope(pose.angle, rope - 50.0)
    radius = 1400.0 * opening * opening
    pen.within_circle(x, y, radius, () => {
      paint_street(pen, far_street, seconds)
      if pose.near is :back(reach) { paint_age(pen, reach) }
    })

    pen.ring(x, y, radius, 22, "rgb(255 230 160 / 0.35)")
    pen.ring(x, y, radius, 5, cream)
  }

  rider.paint_frame(pen)
  paint_dial(pen, pose)
  sway = 0.02 * (seconds * 1.7).sin()
  rider.paint_swing(pen, pose.angle + sway, pose.depth * pose.angle.sign(), seconds)
}

// The past browns like a photograph, more so the older it is.
fn paint_age(pen: Pen, reach: Reach) {
  age = F64(Int(reach))
  pen.tint(:color, "#b08a55", 0.16 + 0.085 * age)
  pen.tint(:multiply, "#ffe9c2", 0.3 + 0.08 * age)
}

// A bead marks each end of each swing. The two ends of the one that she's on are lit.
fn paint_dial(pen: Pen, pose: Pose) {
  radius = rope + 86.0
  (end_x, end_y) = along_rope(rise(:sixty_years), radius)
  arc = "M{end_x} {end_y}A{radius} {radius} 0 0 1 {2.0 * pivot_x - end_x} {end_y}"
  pen.stroke(arc, 2, "rgb(255 248 232 / 0.35)")
  for reach in Reach.all {
    is_lit = pose.depth > 0.0 and pose.near.reach() == reach
    for side in [-1.0, 1.0] {
      (x, y) = along_rope(side * rise(reach), radius)
      if is_lit {
        pen.glow(x, y, 70, "255 220 120")
        pen.rounded(x - 42.0, y - 19.0, 84, 38, 19, gold)
        pen.write(reach.short_span, x, y + 1.0, 23, "#4a3210")
      } else {
        pen.disc(x, y, 6, "rgb(255 248 232 / 0.7)")
      }
    }
  }
}

test "she passes through today halfway between the two ends" {
  (back, front) = (Stop.back(:year), Stop.front(:year))
  expect pose_between(back, front, 0.0) == Pose { angle: -angle_of(front), near: back, depth: 1.0 }
  expect pose_between(back, front, 0.5).depth < 0.001
  expect pose_between(back, front, 1.0).near == front
  expect pose_between(front, :rest, 1.0).depth == 0.0
  expect pose_between(:rest, :rest, 1.0) == Pose { angle: 0.0, near: :rest, depth: 0.0 }
}
