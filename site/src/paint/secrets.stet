// Her gifts, glowing through their hiding places. They're painted over the street and are no part
// of it, since only the reader sees them.
import ../rules/plan { Gift, Nook }
import ../rules/street { Street }
import ../rules/world { Secret }
import ./pen { Pen, cream, ink, scarlet }

// The middle of a hiding place. The sacks and the book are taken indoors soon after she's been.
pub fn place_of(nook: Nook, street: Street) -> (F64, F64) {
  match nook {
    :umbrella => (78, 546)
    :letterbox => (394, 520)
    :top_sack => (454, 517)
    :bottom_sack => if street.has(:sacks) { (452, 570) } else { (500, 510) }
    :grass => (722, 526)
    :caravan => (846, 546)
    :book => if street.has(:finch_reading) { (194, 542) } else { (132, 380) }
    :clock => (1107, 216)
    :wall => (1318, 524)
    :bank => (1492, 530)
    :capsule => (1228, 872)
  }
}

pub fn paint_secret(pen: Pen, street: Street, secret: Secret, scale: F64 = 1.0) {
  (x, y) = place_of(secret.nook, street)
  pen.at(x, y, scale: scale, () => {
    pen.glow(0, 0, 110, light_of(secret.gift))
    pen.glow(0, 0, 70, "255 255 255")
    match secret.gift {
      :letter => paint_letter(pen)
      :savings => paint_coins(pen)
      :seeds => paint_seeds(pen)
    }
  })
}

table light_of(gift: Gift) -> Str {
  :letter  => "90 190 255"
  :savings => "255 190 30"
  :seeds   => "110 255 110"
}

fn paint_letter(pen: Pen) {
  pen.rounded(-35, -25, 70, 50, 6, ink)
  pen.rounded(-32, -22, 64, 44, 4, cream)
  pen.stroke("M-31-20L0 2L31-20", 3, ink)
  pen.disc(0, 0, 9, scarlet)
}

fn paint_coins(pen: Pen) {
  for (x, y) in [(-16.0, 10.0), (18.0, 12.0), (0.0, -6.0)] {
    pen.disc(x, y, 22, ink)
    pen.disc(x, y, 19, "#ffc61a")
    pen.ring(x, y, 13, 2.5, "#c98a1c")
  }
}

fn paint_seeds(pen: Pen) {
  for turn in [-1.0, 0.0, 1.0] {
    pen.at(0, 24, turn: 0.85 * turn, () => {
      pen.shape("M0 4Q-34-32 0-58Q34-32 0 4z", ink)
      pen.shape("M0-1Q-28-32 0-54Q28-32 0-1z", "#4fc04a")
    })
  }
}
