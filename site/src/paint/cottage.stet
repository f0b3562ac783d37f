// Mr Finch's cottage and garden, at the left end of the street.
import ../rules/street { Sight, Street }
import ./parts { paint_boards, paint_smoke, paint_window, panes_of }
import ./pen { Pen, cream, gold, ink, scarlet, timber }
import ./people { Person, paint_dog, paint_person }

pub fn paint_cottage(pen: Pen, street: Street, seconds: F64) {
  paint_house(pen, street, seconds)
  paint_garden(pen, street, seconds)
  paint_fence(pen, street)
  if street.has(:bicycle) { paint_bicycle(pen) }
  paint_occupant(pen, street)
}

fn paint_house(pen: Pen, street: Street, seconds: F64) {
  is_empty = street.has(:cottage_boarded)
  panes = panes_of(street, is_empty)
  if not is_empty { paint_smoke(pen, 72, 268, seconds) }
  pen.box(56, 280, 32, 60, "#b5654a")
  pen.box(52, 274, 40, 9, "#8f4c38")
  pen.box(22, 410, 220, 150, if is_empty { "#cfc6b4" } else { "#fbeed2" })
  pen.box(22, 410, 220, 24, "rgb(90 60 40 / 0.16)")
  pen.box(22, 546, 220, 14, "#b9a78c")
  pen.shape("M4 424Q10 380 48 318H216Q254 380 260 424Q132 412 4 424z", "#c99b52")
  for i in 0..9 {
    pen.line(58.0 + F64(i) * 18.5, 346, 32.0 + F64(i) * 25.0, 408, 2, "#b08340")
  }

  pen.rounded(42, 310, 180, 20, 10, "#a87a3a")
  pen.shape("M100 398Q100 346 132 346T164 398z", "#a87a3a")
  paint_window(pen, 118, 366, 28, 26, panes)
  paint_window(pen, 42, 460, 44, 46, panes)
  paint_window(pen, 184, 460, 42, 46, panes)
  pen.shape(
    "M106 560V484a27 27 0 0 1 54 0V560z",
    if street.has(:pink_door) { "#ff7fb0" } else { "#3f7f5c" },
  )
  pen.disc(150, 516, 3.5, gold)
  pen.disc(133, 484, 8, cream)
  if is_empty { paint_boards(pen, 106, 480, 54, 70) }
}

fn paint_garden(pen: Pen, street: Street, seconds: F64) {
  if street.has(:sunflowers) {
    for i, top in [425.0, 450.0, 412.0] { paint_sunflower(pen, 256.0 + F64(i) * 24.0, top) }
  }

  pen.shape("M352 508V478L374 460L396 478V508z", "#b5654a")
  pen.stroke("M348 481L374 459L400 481", 6, "#7a4434")
  pen.shape("M364 508V490a10 10 0 0 1 20 0V508z", "#3a2a2a")
  if street.has(:dog_home) { paint_dog(pen, 320, 518, 1.15, seconds) }
  if street.has(:puppies) {
    paint_dog(pen, 282, 518, 0.65, seconds)
    paint_dog(pen, 322, 508, 0.6, seconds)
    paint_dog(pen, 352, 522, 0.65, seconds)
  }
}

fn paint_sunflower(pen: Pen, x: F64, top: F64) {
  pen.line(x, 520, x, top, 4, "#3f7f45")
  pen.oval(x + 9.0, top + 40.0, 10, 5, "#3f7f45")
  for petal in 0..5 {
    pen.at(x, top, turn: F64(petal) * 0.63, () => pen.oval(0, 0, 18, 5, "#ffc928"))
  }

  pen.disc(x, top, 8, "#5c3a1e")
}

fn paint_fence(pen: Pen, street: Street) {
  paint_pickets(pen, 246, 4, cream)
  paint_pickets(pen, 366, 3, cream)
  if street.has(:gate_shut) {
    paint_pickets(pen, 306, 4, "#3f7f5c")
  } else {
    pen.shape("M304 560L312 522H352L360 560z", "#d8bd88")
    pen.shape("M358 526l-18 12v38l18-14z", "#3f7f5c")
  }

  pen.box(296, 516, 8, 46, timber)
  pen.box(358, 516, 8, 46, timber)
  pen.box(391, 520, 6, 42, timber)
  pen.rounded(379, 508, 30, 24, 6, scarlet)
  pen.box(385, 515, 18, 3, ink)
  if street.has(:dog_lost) { paint_poster(pen) }
}

fn paint_pickets(pen: Pen, left: F64, count: Int, color: Str) {
  pen.box(left, 545, F64(count) * 13.0, 5, color)
  for i in 0..count {
    pen.shape("M{left + F64(i) * 13.0} 562v-30l4.5-6l4.5 6v30z", color)
  }
}

fn paint_poster(pen: Pen) {
  pen.box(277, 500, 5, 40, timber)
  pen.at(280, 480, turn: -0.07, () => {
    pen.box(-33, -34, 66, 68, "#ffffff")
    pen.write("LOST", 0, -20, 20, scarlet)
    paint_dog(pen, 4, 28, 0.8, 0)
  })
}

fn paint_bicycle(pen: Pen) {
  pen.ring(252, 564, 17, 3.5, ink)
  pen.ring(308, 564, 17, 3.5, ink)
  pen.stroke("M252 564L270 536H300L278 564zM278 564L267 529M308 564L297 526", 4.5, scarlet)
  pen.stroke("M260 528h14M297 526l-9-3", 4.5, ink)
}

fn paint_occupant(pen: Pen, street: Street) {
  sight = street.look(:finch) else return
  paint_person(pen, 196, 584, likeness(sight))
  if sight == :finch_reading {
    pen.shape("M196 536l-19-8v24l19 7l19-7v-24z", scarlet)
    pen.stroke("M178 527l18 8l18-8", 3, cream)
  }

  if sight != :finch_old { return }
  if street.has(:storm) {
    pen.line(212, 548, 204, 466, 3, ink)
    pen.shape(
      "M154 486Q160 446 202 444T252 478Q236 470 228 482Q214 472 204 484Q190 474 180 486Q166 478 154 486z",
      "#33477a",
    )
  } else {
    pen.stroke("M92 566L88 508q0-10 8-9", 3, timber)
    pen.shape("M92 564L80 518Q89 510 98 517z", "#33477a")
  }
}

table likeness(sight: Sight) -> Person {
  :finch_boy                   => Person { coat: "#5f7f4f", hair: "#b5652f", size: 0.72 }
  :finch_man                   => Person { coat: "#5f7f4f", hair: "#b5652f" }
  :finch_old or :finch_reading => Person { coat: "#5f7f4f", hair: "#eeeae2", size: 0.96 }
  else                         => Person { coat: "#7a5fb0", hair: "#b5652f", size: 0.94 }
}
