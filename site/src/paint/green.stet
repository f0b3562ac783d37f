// The green in the middle of the street.
import ../rules/street { Street }
import ./pen { Pen, cream, gold, ink, scarlet, scatter, timber }

pub fn paint_green(pen: Pen, street: Street, seconds: F64) {
  if street.has(:car_park) {
    paint_car_park(pen)
  } else if street.has(:poppies) {
    paint_poppies(pen, seconds)
  } else {
    pen.oval(730, 530, 62, 16, "#b4a56e")
    pen.oval(860, 540, 84, 12, "#b4a56e")
  }

  if street.look(:caravan) is not none { paint_caravan(pen, street.has(:caravan_jacked)) }
  if street.has(:council_sign) { paint_sign(pen) }
  if street.has(:birdhouse) { paint_birdhouse(pen) }
  if street.has(:kite) { paint_kite(pen, seconds) }
}

fn paint_poppies(pen: Pen, seconds: F64) {
  pen.rounded(654, 478, 308, 82, 20, "#5fa050")
  for i in 0..120 {
    (x, y) = (scatter(i + 11, 662, 954), 474.0 + F64(i) * 0.6)
    head = x + 2.5 * (seconds * 1.6 + x / 40.0).sin()
    pen.line(x, y + 14.0, head, y, 1.5, "#356f3c")
    pen.disc(head, y, 4.5 + F64(i) / 40.0, if i % 9 == 0 { "#6f8ff0" } else { "#ee3524" })
    pen.disc(head, y, 1.6, ink)
  }
}

fn paint_car_park(pen: Pen) {
  pen.box(650, 476, 316, 84, "#5d5c68")
  for i in 0..5 {
    pen.line(672.0 + F64(i) * 68.0, 482, 660.0 + F64(i) * 74.0, 554, 2.5, "#e5e2d8")
  }

  paint_car(pen, 738, 524, "#9aa7b5")
  paint_car(pen, 884, 544, "#7d8f86")
  pen.box(940, 430, 5, 80, "#8a8f98")
  pen.rounded(923, 404, 40, 40, 5, "#2f5fc0")
  pen.write("P", 943, 425, 32, cream)
}

pub fn paint_car(pen: Pen, x: F64, y: F64, color: Str) {
  pen.at(x, y, () => {
    pen.shape("M-56-10v-16q0-6 16-8l14-18h44l18 18q20 2 20 10v14z", color)
    pen.shape("M-31-34l9-13h16v13zM-1-34v-13h16l13 13z", "#dfeaf0")
    pen.disc(-32, -9, 10, ink)
    pen.disc(32, -9, 10, ink)
  })
}

fn paint_caravan(pen: Pen, is_jacked: Bool) {
  if is_jacked {
    pen.oval(868, 538, 74, 9, "#5c4530")
    pen.stroke("M812 538l9-38l9 38M908 538l9-38l9 38", 5, scarlet)
  }

  pen.at(868, if is_jacked { 508.0 } else { 540.0 }, () => {
    pen.line(-72, -12, -98, -8, 4, ink)
    pen.shape("M-74-4V-48Q-72-90-30-90H36Q76-88 76-44V-4z", cream)
    pen.box(-74, -36, 150, 32, "#6fc0c0")
    pen.box(-74, -39, 150, 4, "#d9805f")
    pen.rounded(-54, -72, 50, 25, 8, "#5f87a3")
    pen.rounded(22, -72, 30, 68, 8, "#e9dcc0")
    pen.disc(37, -54, 7, "#5f87a3")
    pen.disc(-14, -5, 14, ink)
    pen.disc(-14, -5, 6, "#cfc8bc")
  })
}

fn paint_sign(pen: Pen) {
  pen.box(680, 440, 5, 86, timber)
  pen.box(739, 440, 5, 86, timber)
  pen.rounded(666, 418, 92, 56, 3, gold)
  pen.write("CAR PARK", 712, 437, 16, ink)
  pen.write("proposed", 712, 457, 16, ink)
}

fn paint_birdhouse(pen: Pen) {
  pen.box(776, 380, 6, 112, timber)
  pen.shape("M758 388V356L779 338L800 356V388z", "#4f9fd8")
  pen.stroke("M753 359L779 336L805 359", 6, scarlet)
  pen.disc(779, 364, 7, ink)
  pen.oval(803, 384, 9, 7, "#a5713f")
  pen.disc(810, 376, 5, scarlet)
}

fn paint_kite(pen: Pen, seconds: F64) {
  (x, y) = (880.0 + 10.0 * seconds.sin(), 250.0 + 6.0 * (seconds * 1.4).sin())
  pen.stroke("M{x} {y}Q860 400 820 480", 1.5, "#6a6070")
  pen.at(x, y, turn: 0.35 + 0.1 * seconds.cos(), () => {
    pen.stroke("M0 42q-18 16 0 30t0 30", 4, scarlet)
    pen.shape("M0-42L30-8L0 44L-30-8z", cream)
    pen.stroke("M-12-18h24M-19-8h38M-14 2h28M-9 12h18", 2.5, "#33477a")
  })
}
