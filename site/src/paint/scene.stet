// One whole view of the street. It depends only on the street's visible facts, and on `seconds`,
// which moves the clouds, the smoke and the like.
import ../rules/street { Street }
import ./bakery { paint_bakery }
import ./cottage { paint_cottage }
import ./land
import ./library { paint_library }
import ./pen { Pen }

pub fn paint_street(pen: Pen, street: Street, seconds: F64) {
  land.paint_sky(pen, street, seconds)
  land.paint_distance(pen, street)
  land.paint_ground(pen)
  paint_cottage(pen, street, seconds)
  paint_bakery(pen, street, seconds)
  paint_library(pen, street)
  paint_weather(pen, street, seconds)
}

fn paint_weather(pen: Pen, street: Street, seconds: F64) {
  if street.has(:storm) {
    pen.tint(:multiply, "#8f9cc0", 0.6)
    land.paint_rain(pen, seconds)
  }

  if street.has(:dusk) { pen.tint(:multiply, "#a888c0", 0.7) }
}
