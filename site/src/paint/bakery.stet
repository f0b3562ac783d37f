// Bell's bakery, between the cottage and the green.
import ../rules/street { Street }
import ./parts { paint_bricks, paint_bunting, paint_smoke, paint_window, panes_of }
import ./pen { Pen, cream, gold, ink, scarlet, scatter }

pub fn paint_bakery(pen: Pen, street: Street, seconds: F64) {
  is_closed = street.has(:bakery_closed)
  if not is_closed { paint_smoke(pen, 612, 196, seconds + 2.0) }
  paint_upstairs(pen, street, is_closed)
  pen.box(420, 408, 230, 152, "#27525e")
  pen.write("BELL’S BAKERY", 535, 425, 23, if is_closed { "#6f8a8c" } else { gold })
  if is_closed { paint_shutters(pen) } else { paint_shop(pen, street) }
  if street.has(:bunting) { paint_bunting(pen, 414, 656, 292, 14) }
  if street.has(:sacks) {
    paint_sack(pen, 456, 588)
    paint_sack(pen, 460, 560)
    paint_sack(pen, 454, 532)
  }
}

fn paint_upstairs(pen: Pen, street: Street, is_closed: Bool) {
  pen.box(598, 206, 28, 70, "#a9553f")
  pen.box(594, 200, 36, 9, "#7f3f30")
  pen.shape("M420 560V290L535 196L650 290V560z", "#d9805f")
  paint_bricks(pen, 420, 292, 230, 112, "#c56c4e")
  pen.stroke("M410 296L535 192L660 296", 15, "#5b4650")
  pen.disc(535, 256, 20, cream)
  pen.stroke("M526 266q-14-16 0-19q9 0 16 18M544 266q14-16 0-19q-9 0-16 18", 3.5, "#b5742f")
  for x in [444.0, 513.0, 582.0] {
    paint_window(pen, x, 322, 44, 58, panes_of(street, is_closed))
    if street.has(:window_boxes) { paint_window_box(pen, x) }
  }
}

fn paint_window_box(pen: Pen, x: F64) {
  pen.oval(x + 22.0, 380, 30, 9, "#3f8a4a")
  for i in 0..6 {
    pen.disc(x - 2.0 + F64(i) * 9.6, scatter(i, 369, 379), 5.5, "#ff4f7b")
  }

  pen.rounded(x - 7.0, 383, 58, 13, 3, "#7a4a30")
}

fn paint_shop(pen: Pen, street: Street) {
  pen.box(432, 452, 140, 84, "#ffe6a8")
  for shelf in [503.0, 532.0] {
    for i in 0..5 {
      pen.oval(448.0 + F64(i) * 27.0, shelf - 6.0, 11, 7, "#c47f35")
    }

    pen.box(432, shelf, 140, 4, "#7a4a30")
  }

  pen.box(586, 452, 52, 108, "#f3dfb5")
  pen.box(593, 462, 38, 52, "#ffd27a")
  pen.disc(594, 526, 3, ink)
  if street.has(:bakery_thriving) {
    paint_awning(pen, scarlet, "#ffffff")
  } else {
    paint_awning(pen, "#8fa596", "#9db0a1")
  }

  if street.has(:rent_overdue) {
    pen.box(589, 480, 46, 38, "#ffffff")
    pen.write("RENT", 612, 491, 14, scarlet)
    pen.write("DUE", 612, 507, 14, scarlet)
  }
}

fn paint_awning(pen: Pen, color: Str, other_color: Str) {
  for i in 0..10 {
    (top, bottom) = (422.0 + F64(i) * 22.6, 410.0 + F64(i) * 25.0)
    stripe = "M{top} 441h22.6L{bottom + 25.0} 464a12.5 10 0 0 1-25 0z"
    pen.shape(stripe, if i % 2 == 0 { color } else { other_color })
  }
}

fn paint_shutters(pen: Pen) {
  pen.box(430, 444, 210, 116, "#9aa0a6")
  for i in 1..12 { pen.box(430, 444.0 + F64(i) * 10.0, 210, 2, "#7b828a") }
  pen.at(535, 494, turn: -0.06, () => {
    pen.box(-58, -19, 116, 38, cream)
    pen.write("CLOSED", 0, 1, 24, scarlet)
  })
}

fn paint_sack(pen: Pen, x: F64, y: F64) {
  pen.rounded(x - 37.0, y - 29.0, 74, 30, 13, "#b9a47c")
  pen.rounded(x - 36.0, y - 29.0, 72, 26, 12, "#f5ead0")
  pen.write("FLOUR", x, y - 15.0, 14, "#8a6a48")
}
