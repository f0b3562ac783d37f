// The right end of the street: the elm, the wall, the willow and the brook.
import ../rules/street { Street }
import ./pen { Pen, cream, ink, scarlet, scatter, timber, width }

pub fn paint_brookside(pen: Pen, street: Street, seconds: F64) {
  paint_water(pen, seconds)
  paint_elm(pen, street, seconds)
  if street.has(:willow_young) {
    pen.at(1492, 540, scale: 0.42, () => paint_willow(pen, seconds))
  }

  if street.has(:willow_grown) { pen.at(1492, 540, () => paint_willow(pen, seconds)) }
  paint_wall(pen, street)
  paint_bridge(pen)
  if street.look(:van) is not none { paint_van(pen, street.has(:van_wedged)) }
}

fn paint_water(pen: Pen, seconds: F64) {
  pen.shape("M1548 484H1590Q1570 520 1590 560H1492Q1500 514 1548 484z", "#62b0d4")
  pen.shape("M1466 666H1600V1000H1500Q1420 900 1470 810Q1496 740 1466 666z", "#b9a878")
  pen.shape("M1484 666H1600V1000H1524Q1442 900 1490 812Q1514 740 1484 666z", "#62b0d4")
  for i in 0..9 {
    y = 700.0 + (F64(i) * 34.0 + seconds * 16.0).floor_mod(300.0)
    pen.at(scatter(i + 5, 1516, 1572), y, () => pen.stroke("M0 0q12 6 24 0", 2.5, "#c9ecf7"))
  }
}

fn paint_bridge(pen: Pen) {
  pen.rounded(1476, 542, 130, 20, 5, "#a9a193")
  pen.shape("M1456 704V650Q1530 632 1600 642V704H1590Q1540 650 1496 704z", "#b8b0a0")
  pen.stroke("M1456 650Q1530 632 1600 642", 8, "#d5cdbc")
}

fn paint_elm(pen: Pen, street: Street, seconds: F64) {
  match street.look(:elm) {
    some(:elm_sapling) => {
      pen.line(1400, 530, 1400, 470, 4, "#d8bd88")
      pen.at(1388, 530, scale: 0.24, () => paint_tree(pen, elm_leaves, seconds))
    }
    some(:elm_young) => pen.at(1388, 530, scale: 0.6, () => paint_tree(pen, elm_leaves, seconds))
    some(:elm_great) => pen.at(1388, 530, () => paint_tree(pen, elm_leaves, seconds))
    some(:elm_dead) => pen.at(1388, 530, () => paint_trunk(pen, "#8a8280"))
    else => {}
  }
}

// From the shaded leaves to the sunlit ones.
const elm_leaves: List<Text> = ["#2f7048", "#3f8a50", "#62a85c"]

pub fn paint_tree(pen: Pen, leaves: [Text], seconds: F64) {
  paint_trunk(pen, "#6b4a36")
  for layer, color in leaves {
    spread = 108.0 - 20.0 * F64(layer)
    for i in 0..11 {
      (turn, seed) = (F64(i) * 0.571, i + 11 * layer)
      distance = spread * if layer == 0 { 0.9 } else { scatter(seed, 0.2, 1.1) }
      x = 8.0 - 6.0 * F64(layer) + distance * turn.cos() + 2.0 * (seconds + F64(seed)).sin()
      y = -270.0 - 12.0 * F64(layer) + distance * turn.sin()
      pen.disc(x, y, scatter(seed + 4, 44, 58) - 11.0 * F64(layer), color)
    }

    if layer == 0 { pen.disc(8, -270, 90, color) }
  }
}

fn paint_trunk(pen: Pen, color: Str) {
  pen.shape("M-28 0Q-12-40-13-170H13Q12-40 28 0z", color)
  pen.stroke("M0-140Q-10-200-58-250M2-150Q6-220 4-310M4-120Q30-190 72-226", 15, color)
  pen.stroke(
    "M-58-250l-32-12M-58-250l-6-52M4-270l34-50M4-300l-18-44M72-226l36-8M64-222l16-60",
    7,
    color,
  )
}

fn paint_willow(pen: Pen, seconds: F64) {
  pen.shape("M-20 0Q-4-70 2-190H22Q14-70 20 0z", "#7a5a3c")
  pen.shape("M-78-130Q-84-252 14-256T112-130Q60-176 14-168T-78-130z", "#8dbb4e")
  for i in 0..26 {
    x = -76.0 + F64(i) * 7.4
    (top, sway) = (-246.0 + (x - 16.0).powi(2) / 110.0, 5.0 * (seconds * 1.3 + F64(i) * 0.4).sin())
    strand =
      "M{x * 0.8 + 3.0} {top}Q{x * 1.15} {top + 30.0} {x * 1.1 + sway} {scatter(i, -96, -36)}"
    pen.stroke(strand, 7, if i % 2 == 0 { "#b7d96a" } else { "#7fae48" })
  }
}

// How many stones high the wall is, in each of its columns.
fn wall_heights(street: Street) -> List<Int> {
  match street.look(:wall) {
    some(:wall_half_built) => [4, 4, 4, 3, 2, 1, 1]
    some(:wall_whole) => [4, 4, 4, 4, 4, 4, 4]
    some(:wall_tumbled) => [4, 4, 3, 1, 0, 1, 0]
    else => []
  }
}

fn paint_wall(pen: Pen, street: Street) {
  for column, stones in wall_heights(street) {
    for row in 0..stones {
      x = 1256.0 + F64(column) * 30.0 + F64(row % 2) * 8.0
      paint_stone(pen, x, 545.0 - F64(row) * 16.0, column * 5 + row)
    }
  }

  if street.has(:wall_whole) or street.look(:wall) is none { return }
  for i in 0..5 {
    paint_stone(pen, scatter(i + 2, 1340, 1440), scatter(i + 8, 552, 570), i)
  }
}

fn paint_stone(pen: Pen, x: F64, y: F64, seed: Int) {
  pen.rounded(x - 1.0, y - 1.0, 32, 18, 6, "#7f786e")
  pen.rounded(x, y, 29, 15, 6, "hsl(38 14% {scatter(seed, 62, 76)}%)")
}

fn paint_van(pen: Pen, is_wedged: Bool) {
  pen.at(1290, 646, () => {
    pen.shape("M-84-14V-84H36L58-54Q82-50 82-34V-14z", cream)
    pen.box(-84, -36, 166, 22, "#4f8fd0")
    pen.shape("M14-76H32L47-54H14z", "#5f87a3")
    pen.write("MILK", -36, -59, 27, "#33477a")
    for x in [-50.0, 48.0] {
      pen.disc(x, -12, 15, ink)
      pen.disc(x, -12, 6, "#cfc8bc")
    }

    if is_wedged { pen.box(62, -14, 32, 17, scarlet) }
  })
}

pub fn paint_flood(pen: Pen, seconds: F64) {
  water = "M0 536Q400 524 800 540T1600 520V1000H1380Q1300 820 1040 790T520 770T0 800z"
  pen.shape(water, "rgb(104 132 140 / 0.93)")
  for i in 0..46 {
    x = (scatter(i, 0, width) - seconds * 14.0).floor_mod(width)
    pen.at(x, scatter(i + 70, 556, 756), () => pen.stroke("M0 0q12 7 24 0t24 0", 2.5, "#bcd3d8"))
  }

  pen.at(330, 660.0 + 3.0 * seconds.sin(), turn: 0.1, () => pen.box(-50, 0, 100, 10, timber))
}
