// The library and its clock tower, to the right of the green.
import ../rules/street { Street }
import ./parts { paint_boards, paint_bricks, paint_window, panes_of }
import ./pen { Pen, cream, gold, ink, scarlet, scatter, timber }

const stone = "#e8d3a6"
const dark_stone = "#cdb585"

pub fn paint_library(pen: Pen, street: Street) {
  paint_roof(pen, street)
  paint_hall(pen, street)
  paint_tower(pen, street)
  if street.has(:roses) {
    paint_roses(pen, 976)
    paint_roses(pen, 1246)
  }

  if street.has(:roof_appeal) {
    pen.box(1000, 374, 220, 36, scarlet)
    pen.write("SAVE OUR ROOF", 1110, 393, 23, cream)
  }
}

fn roof_color(street: Street) -> Str {
  if street.has(:copper_roof) { "#3fb39a" } else { "#5c6482" }
}

fn paint_roof(pen: Pen, street: Street) {
  if street.has(:roof_fallen) {
    pen.stroke(
      "M1010 366l22-70M1046 366l8-44M1176 366l-6-62M1206 366l-26-40M1160 312l52 22",
      7,
      "#5a3d2e",
    )
    return pen.shape(
      "M952 366L992 286l14 26l-8 18l22 36zM1268 366L1240 310l-14 22l-2 34z",
      "#5c6482",
    )
  }

  pen.shape("M952 366L992 286H1228L1268 366z", roof_color(street))
  for row in 1..5 {
    (inset, y) = (F64(row) * 8.0, 366.0 - F64(row) * 16.0)
    pen.line(954.0 + inset, y, 1266.0 - inset, y, 1.5, "rgb(255 255 255 / 0.2)")
  }

  if street.has(:slate_loose) {
    pen.box(1188, 312, 26, 20, "#1f1c28")
    pen.shape("M1198 330l26 6l-5 20l-26-6z", "#98a0bd")
  }

  if street.has(:tarpaulin) {
    pen.shape("M1166 292L1226 290L1246 352Q1204 344 1170 356z", "#2f7fe0")
    pen.stroke("M1176 300L1232 344M1220 298L1180 346", 2, "#8fc0ff")
  }
}

fn paint_hall(pen: Pen, street: Street) {
  pen.box(966, 366, 288, 194, stone)
  paint_bricks(pen, 966, 380, 288, 160, dark_stone)
  pen.box(958, 362, 304, 11, cream)
  pen.box(966, 542, 288, 18, dark_stone)
  for x in [996.0, 1178.0] {
    pen.disc(x + 23.0, 434, 27, cream)
    paint_window(pen, x, 436, 46, 80, panes_of(street, street.has(:roof_fallen)))
  }
}

fn paint_tower(pen: Pen, street: Street) {
  pen.box(1064, 160, 92, 400, "#f3e2b9")
  pen.box(1146, 160, 10, 400, dark_stone)
  pen.shape("M1054 162Q1094 132 1110 66Q1126 132 1166 162z", roof_color(street))
  pen.line(1110, 70, 1110, 34, 3, ink)
  pen.shape("M1111 34l30 8l-30 9z", gold)
  pen.box(1056, 158, 108, 9, cream)
  pen.box(1058, 266, 104, 8, cream)
  pen.rounded(1100, 296, 20, 50, 10, "#5f87a3")
  pen.write("LIBRARY", 1106, 438, 16, "#6f5636")
  pen.shape("M1078 552V484a28 28 0 0 1 56 0V552z", "#7d3b3b")
  pen.box(1105, 458, 2, 94, "#532626")
  pen.box(1066, 550, 82, 10, "#b9a78c")
  if street.has(:roof_fallen) { paint_boards(pen, 1078, 478, 56, 66) }
  paint_clock(pen, street)
}

fn paint_clock(pen: Pen, street: Street) {
  pen.disc(1107, 216, 37, "#6f5636")
  if street.has(:clock_open) {
    pen.disc(1107, 216, 32, "#2b2230")
    pen.ring(1098, 210, 12, 6, gold)
    pen.ring(1118, 226, 8, 5, "#d79a3c")
    pen.oval(1058, 216, 13, 35, cream)
    return paint_ladder(pen)
  }

  is_stopped = street.has(:clock_stopped)
  pen.disc(1107, 216, 32, if is_stopped { "#b8b2a4" } else { "#fffdf2" })
  for mark in 0..12 {
    pen.at(1107, 216, turn: F64(mark * 30).to_radians(), () => pen.box(-1, -30, 2, 6, ink))
  }

  hands = if is_stopped { "M1104 234L1107 216L1110 241" } else { clock_hands(street) }
  pen.stroke(hands, 3.5, ink)
}

// The clock shows the story's hour, as the sky does.
fn clock_hands(street: Street) -> Str {
  match street.look(:sky) {
    some(:clouding) => "M1107 192V216L1122 225"
    some(:storm) => "M1107 192V216L1116 231"
    some(:dawn) => "M1107 192V216L1098 231"
    some(:dusk) => "M1107 192V216L1092 225"
    else => "M1107 192V216H1124"
  }
}

fn paint_ladder(pen: Pen) {
  pen.stroke("M1128 250L1152 580M1148 250L1172 580", 4, timber)
  for rung in 0..15 {
    (x, y) = (1129.0 + F64(rung) * 1.55, 262.0 + F64(rung) * 21.5)
    pen.line(x, y, x + 20.0, y, 3, timber)
  }
}

fn paint_roses(pen: Pen, x: F64) {
  for i in 0..14 {
    pen.disc(x + scatter(i, -10, 10), 550.0 - F64(i) * 12.0, 13, "#3f7f4a")
  }

  for i in 0..14 {
    pen.disc(x + scatter(i + 30, -16, 16), 548.0 - F64(i) * 12.5, 5.5, "#ff6f91")
  }
}
