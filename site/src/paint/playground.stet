// What stands on the grass around the swing.
import ../rules/street { Street }
import ./brook { paint_tree }
import ./pen { Pen, cream, gold, ink, scarlet, timber }
import ./people { Person, paint_person }

const blossom: List<Text> = ["#e888a8", "#f7aec4", "#ffd9e2"]

pub fn paint_playthings(pen: Pen, street: Street, seconds: F64) {
  if street.has(:cherry) {
    pen.at(1350, 960, scale: 0.72, () => paint_tree(pen, blossom, seconds))
  }

  if street.has(:bench) { pen.at(290, 830, () => paint_bench(pen)) }
  if street.has(:slide) { pen.at(90, 970, () => paint_slide(pen)) }
  if street.has(:capsule_pit) { pen.at(1230, 880, () => paint_capsule(pen)) }
  if street.look(:wren) is not none {
    hair = if street.has(:wren_old) { "#eeeae2" } else { "#4a2c25" }
    wave = if street.has(:party) { 2.1 + 0.3 * (seconds * 5.0).sin() } else { 0.0 }

    // She stands well away from the time capsule, whose gift glows over all that's near it.
    paint_person(pen, 416, 988, Person { coat: "#f7c33c", hair, size: 1.9, has_scarf: true, wave })
  }
}

fn paint_bench(pen: Pen) {
  pen.oval(0, 2, 112, 11, "rgb(40 60 30 / 0.25)")
  pen.stroke("M-76 0V-96M76 0V-96M-90 0V-58M90 0V-58", 8, "#2f4048")
  for top in [-100.0, -78.0] { pen.rounded(-92, top, 184, 16, 4, "#b9773f") }
  pen.rounded(-102, -50, 204, 16, 4, "#d08f50")
  pen.box(-16, -96, 32, 8, gold)
}

fn paint_slide(pen: Pen) {
  pen.stroke("M-40 0L-14-150M-8 0L16-150M-34-34h31M-28-68h31M-22-102h31", 7, scarlet)
  pen.stroke("M-14-136H20Q60-130 96-64T190-10", 20, "#e5a823")
  pen.stroke("M-14-141H20Q60-135 96-69T190-15", 11, gold)
}

fn paint_capsule(pen: Pen) {
  pen.shape("M70 16Q110-64 166 16z", "#8a6644")
  pen.stroke("M124-16L146-104M136-107l20 6", 6, timber)
  pen.oval(0, 10, 88, 30, "#6b4a30")
  pen.oval(0, 12, 76, 22, "#35251c")
  pen.rounded(-46, -30, 92, 50, 10, "#c9d0d6")
  pen.box(-46, -18, 92, 5, "#8a929c")
  pen.disc(0, -10, 6, gold)
  pen.box(-108, -60, 6, 76, timber)
  pen.rounded(-156, -104, 102, 54, 4, cream)
  pen.write("TIME", -105, -88, 19, ink)
  pen.write("CAPSULE", -105, -66, 19, ink)
}
