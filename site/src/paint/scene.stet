// One whole view of the street. It depends only on the street's visible facts, and on `seconds`,
// which moves the clouds, the smoke and the like.
import ../rules/street { Street, wounds }
import ./bakery { paint_bakery }
import ./brook { paint_brookside, paint_flood }
import ./cottage { paint_cottage }
import ./fate
import ./green { paint_green }
import ./land
import ./library { paint_library }
import ./pen { Pen }
import ./playground { paint_playthings }

pub fn paint_street(pen: Pen, street: Street, seconds: F64) {
  land.paint_sky(pen, street, seconds)
  land.paint_distance(pen, street)
  land.paint_ground(pen)
  paint_green(pen, street, seconds)
  paint_cottage(pen, street, seconds)
  paint_bakery(pen, street, seconds)
  paint_library(pen, street)
  paint_brookside(pen, street, seconds)
  if street.has(:flyover) { fate.paint_flyover(pen, seconds) }
  if street.has(:flood) { paint_flood(pen, seconds) }
  if street.has(:placards) { fate.paint_placards(pen) }
  if street.has(:party) { fate.paint_crowd(pen, seconds) }
  paint_playthings(pen, street, seconds)
  paint_weather(pen, street, seconds)
  if street.has(:party) { fate.paint_lights(pen, seconds) }

  // Each thing that has gone wrong takes some of the color out of the street.
  losses = wounds.count(wound => street.has(wound)) + if street.has(:flyover) { 2 } else { 0 }
  pen.tint(:saturation, "#808080", 0.12 * F64(losses))
}

fn paint_weather(pen: Pen, street: Street, seconds: F64) {
  if street.has(:storm) {
    pen.tint(:multiply, "#8f9cc0", 0.6)
    land.paint_rain(pen, seconds)
  }

  if street.has(:dusk) { pen.tint(:multiply, "#c898b8", 0.55) }
}
