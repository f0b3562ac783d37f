// The sky, the far view and the ground.
import ../rules/street { Sight, Street }
import ./pen { Pen, height, scatter, street_level, width }

pub const road_top = 592.0
pub const road_bottom = 660.0

table sky_colors(sky: Sight?) -> List<Str> {
  some(:dawn)     => ["#a9c8e8", "#fbdcc4", "#ffeab8"]
  some(:clouding) => ["#6fb0d8", "#b7dbe6", "#fcebc4"]
  some(:storm)    => ["#4c5876", "#7f8ea8", "#b9c2c8"]
  some(:dusk)     => ["#5b57a8", "#e88fa0", "#ffd78a"]
  else            => ["#6dbbe8", "#b4e0f0", "#fdf3d4"]
}

pub fn paint_sky(pen: Pen, street: Street, seconds: F64) {
  sky = street.look(:sky)
  pen.wash(0, street_level, sky_colors(sky))
  if sky == Sight.storm { return paint_clouds(pen, 14, "#566079", seconds) }

  (x, y) = if sky == Sight.dusk or sky == Sight.dawn { (810.0, 350.0) } else { (290.0, 105.0) }
  pen.glow(x, y, 230, "255 240 180")
  pen.disc(x, y, 46, "#fff6d2")
  if sky == Sight.clouding { paint_clouds(pen, 9, "#a9b8cc", seconds) }
  paint_clouds(pen, 4, if sky == Sight.dusk { "#f7b8b0" } else { "#ffffff" }, seconds)
}

fn paint_clouds(pen: Pen, count: Int, color: Str, seconds: F64) {
  for i in 0..count {
    drift = seconds * scatter(i + 20, 3, 9)
    x = (F64(i) * 437.0 + 690.0 + drift).floor_mod(width + 400.0) - 200.0
    pen.at(x, scatter(i + 3, 60, 230), scale: scatter(i + 9, 0.7, 1.4), () => {
      pen.shape(
        "M-105 20a26 26 0 0 1 22-40a42 42 0 0 1 76-22a36 36 0 0 1 64 18a24 24 0 0 1 38 44z",
        color,
      )
    })
  }
}

pub fn paint_distance(pen: Pen, street: Street) {
  pen.shape("M0 400Q200 330 430 390T860 400T1250 370T1600 390V560H0z", "#a5c8b4")
  if street.has(:towers) { paint_towers(pen) }
  if street.look(:skyline) is not none { paint_town(pen) }
  pen.shape("M0 455Q260 420 520 460T1040 450T1600 445V560H0z", "#8dbb86")
  for i in 0..36 {
    pen.disc(F64(i) * 46.0, scatter(i, 474, 486), scatter(i + 50, 22, 32), "#5f9c6a")
  }
}

fn paint_towers(pen: Pen) {
  for i in 0..13 {
    (x, top) = (F64(i) * 128.0 + scatter(i, -20, 20), scatter(i + 31, 170, 320))
    pen.box(x, top, 62, 460.0 - top, "#a3b4c9")
    for floor in 0..8 {
      pen.box(x + 9.0, top + 14.0 + F64(floor) * 22.0, 44, 7, "#c4d2df")
    }
  }
}

fn paint_town(pen: Pen) {
  for i in 0..29 {
    pen.at(F64(i) * 57.0, scatter(i + 7, 396, 424), () => {
      pen.box(0, 0, 46, 70, "#cfd3c8")
      pen.shape("M-4 0L23-22L50 0z", if i % 3 == 0 { "#c2a39c" } else { "#9fadb8" })
      pen.box(17, 9, 11, 12, "#a3b3bb")
    })
  }
}

pub fn paint_ground(pen: Pen) {
  pen.wash(484, street_level, ["#9cc873", "#86b862"])
  pen.box(0, street_level, width, road_top - street_level, "#e2d5bd")
  for i in 0..27 {
    pen.line(F64(i) * 62.0, 562, F64(i) * 62.0 - 8.0, 586, 1.5, "#cbbca2")
  }

  pen.box(0, road_top - 5.0, width, 6, "#b9ab94")
  pen.wash(road_top, road_bottom, ["#8d8a96", "#9d99a2"])
  for i in 0..14 { pen.box(F64(i) * 120.0 + 20.0, 624, 54, 4, "#d9d5cf") }
  pen.box(0, road_bottom - 4.0, width, 10, "#d5c8b0")
  paint_playground(pen)
}

fn paint_playground(pen: Pen) {
  pen.wash(road_bottom + 6.0, height, ["#93c268", "#5c9a58"])
  pen.oval(800, 945, 330, 48, "#d8bd88")
  pen.oval(800, 942, 120, 18, "#c7a872")
  for i in 0..90 {
    (x, y) = (scatter(i, 0, width), scatter(i + 200, 715, 995))
    if (x - 800.0).abs() < 340.0 and y > 890.0 { continue }
    if i % 3 == 0 {
      pen.disc(x, y, 5, "#fffdf2")
      pen.disc(x, y, 2, "#f2b93b")
    } else {
      pen.at(x, y, () => pen.stroke("M-5 0l-3-9M0 0v-13M5 0l4-9", 2, "#4f8f4f"))
    }
  }
}

pub fn paint_rain(pen: Pen, seconds: F64) {
  for i in 0..130 {
    y = (scatter(i, 0, height) + seconds * scatter(i + 300, 700, 1000)).floor_mod(height)
    x = scatter(i + 600, 0, width + 200.0) - y * 0.2
    pen.line(x, y, x - 6.0, y + 30.0, 1.8, "rgb(225 238 255 / 0.5)")
  }
}
