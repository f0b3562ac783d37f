// The street's people and dogs. Each stands with its feet on the given point.
import ./pen { Pen, ink, scarlet }

pub data Person {
  coat: Text,
  hair: Text,
  skin: Text = "#e9b48c",
  size: F64 = 1.0,
  has_scarf: Bool = false,
  // How far the left arm is lifted from the side, in radians.
  wave: F64 = 0.0,
}

pub fn paint_person(pen: Pen, x: F64, y: F64, person: Person) {
  pen.at(x, y, scale: person.size, () => {
    pen.oval(0, 0, 18, 4, "rgb(50 40 40 / 0.2)")
    pen.stroke("M-6-30V-3h-3M6-30V-3h3", 7, "#45405a")
    pen.line(12, -60, 18, -36, 7, person.coat)
    pen.at(-12, -60, turn: person.wave, () => {
      pen.line(0, 0, -6, 24, 7, person.coat)
      if person.wave > 0.0 { pen.disc(-7, 28, 4, person.skin) }
    })

    pen.shape("M-12-64Q0-70 12-64L16-24H-16z", person.coat)
    pen.disc(0, -80, 13.5, person.hair)
    pen.oval(0, -76, 10.5, 10, person.skin)
    pen.disc(-4, -77, 1.4, ink)
    pen.disc(4, -77, 1.4, ink)
    if person.wave > 0.0 { pen.stroke("M-4-72q4 4 8 0", 1.2, ink) }
    if person.has_scarf { pen.stroke("M-9-65H9M5-65l7 20", 7, scarlet) }
  })
}

pub fn paint_dog(pen: Pen, x: F64, y: F64, size: F64, seconds: F64) {
  pen.at(x, y, scale: size, () => {
    pen.line(16, -22, 25.0 + 4.0 * (seconds * 9.0 + x).sin(), -36, 5, "#c98a4b")
    pen.stroke("M-12-16V-2M-5-16V-2M9-16V-2M15-16V-2", 5, "#c98a4b")
    pen.oval(1, -19, 19, 10, "#e0a862")
    pen.disc(-17, -31, 10, "#e0a862")
    pen.oval(-26, -28, 7, 5, "#f7e3c2")
    pen.oval(-11, -30, 4.5, 9, "#7d4a28")
    pen.disc(-32, -29, 2.4, ink)
    pen.disc(-20, -34, 1.6, ink)
  })
}
