// The two ways that the street can end up, and the campaign that decides between them.
import ./green { paint_car }
import ./parts { paint_bunting }
import ./pen { Pen, cream, mix, scarlet, scatter, timber, width }
import ./people { Person, paint_person }

const bright_colors: List<Text> = ["#e2503c", "#3f9bb5", "#f2b93b", "#8f6fd0", "#4fa870"]
const skins: List<Text> = ["#e9b48c", "#8f5a3a", "#f3cdb0", "#c2855a"]

// They keep to the left of the dial, whose tags are painted over the street.
pub fn paint_placards(pen: Pen) {
  for i, word in ["SAVE", "LINNET", "STREET"] {
    pen.at(74.0 + F64(i) * 116.0, 700, turn: scatter(i, -0.05, 0.05), () => {
      pen.box(-3, -60, 6, 60, timber)
      pen.box(-52, -98, 104, 44, cream)
      pen.write(word, 0, -75, 24, scarlet)
    })
  }
}

pub fn paint_flyover(pen: Pen, seconds: F64) {
  for i in 0..7 {
    x = (F64(i) * 270.0 + seconds * 170.0).floor_mod(width + 290.0) - 140.0
    paint_car(pen, x, 142, "hsl({scatter(i, 0, 360)} 14% 48%)")
  }

  pen.box(0, 130, width, 22, "#a3a3a8")
  pen.box(0, 152, width, 62, "#7b7b84")
  pen.box(0, 214, width, 16, "#55555f")
  for x in [130.0, 690.0, 1400.0] {
    pen.shape("M{x - 90.0} 230h180l-46 56V690h-88V286z", "#8c8c94")
    pen.box(x + 22.0, 286, 22, 404, "#70707a")
  }

  pen.wash(230, 760, ["rgb(30 28 44 / 0.5)", "rgb(30 28 44 / 0.25)", "rgb(30 28 44 / 0)"])
}

pub fn paint_crowd(pen: Pen, seconds: F64) {
  for i in 0..24 {
    hop = 5.0 * (seconds * 3.0 + F64(i)).sin().abs()
    paint_person(
      pen,
      50.0 + F64(i) * 60.0 + scatter(i, -14, 14),
      scatter(i + 4, 628, 654) - hop,
      Person {
        coat: bright_colors[i % 5],
        hair: if i % 3 == 0 { "#b5652f" } else { "#33262a" },
        skin: skins[i % 4],
        size: scatter(i + 9, 0.66, 1.0),
        wave: 1.5 + (seconds * 3.0 + F64(i)).sin(),
      },
    )
  }
}

// These give their own light, so they're painted after the dusk.
pub fn paint_lights(pen: Pen, seconds: F64) {
  paint_bunting(pen, 216, 420, 322, 26)
  paint_lanterns(pen, 0, 420, 396, seconds)
  paint_lanterns(pen, 650, 1064, 290, seconds)
  paint_lanterns(pen, 650, 966, 380, seconds)
  paint_lanterns(pen, 1156, 1600, 272, seconds)
  for i, x in [190.0, 740.0, 1400.0, 930.0, 400.0] {
    age = (seconds * 0.4 + 0.45 + F64(i) * 0.23).floor_mod(1.0)
    paint_firework(pen, x, scatter(i + 2, 80, 170), age, i * 70)
  }
}

fn paint_lanterns(pen: Pen, left: F64, right: F64, y: F64, seconds: F64) {
  sag = 36.0
  pen.stroke("M{left} {y}Q{(left + right) / 2.0} {y + 2.0 * sag} {right} {y}", 2, "#4a3a50")
  for i in 1..8 {
    share = F64(i) / 8.0
    (x, middle) = (mix(left, right, share), y + 4.0 * sag * share * (1.0 - share) + 11.0)
    pen.glow(x, middle, 38.0 + 4.0 * (seconds * 2.0 + x).sin(), "255 205 110")
    pen.oval(x, middle, 9, 11, if i % 2 == 0 { "#fff0b8" } else { "#ffb070" })
  }
}

fn paint_firework(pen: Pen, x: F64, y: F64, age: F64, hue: Int) {
  radius = 95.0 * age.sqrt()
  for spark in 0..15 {
    pen.at(x, y + 22.0 * age * age, turn: F64(spark * 24).to_radians(), () => {
      pen.line(radius * 0.68, 0, radius, 0, 4, "hsl({hue} 100% 82% / {1.0 - age * age})")
    })
  }
}
