// Tells from a canvas's pixels which sights are in its picture.
import test_tabs { TestColor }
import ../rules/plan { Gift }
import ../rules/street { Sight, Street, wounds }
import ../rules/swing { Stop }

// A point of the picture that has this paint on it just when the sight is there.
pub data Spot { x: F64, y: F64, paint: Int }

pub table spot_of(sight: Sight) -> Spot {
  :dawn            => Spot { x: 20, y: 2, paint: 0xa9c8e8 }
  :clouding        => Spot { x: 224, y: 78, paint: 0xa9b8cc }
  :storm           => Spot { x: 224, y: 78, paint: 0x566079 }
  :dusk            => Spot { x: 20, y: 2, paint: 0x5b57a8 }
  :town            => Spot { x: 1292, y: 415, paint: 0xcfd3c8 }
  :towers          => Spot { x: 242, y: 285, paint: 0xa3b4c9 }
  :finch_boy       => Spot { x: 196, y: 519, paint: 0xb5652f }
  :finch_man       => Spot { x: 196, y: 493, paint: 0xb5652f }
  :finch_old       => Spot { x: 196, y: 498, paint: 0xeeeae2 }
  :finch_reading   => Spot { x: 186, y: 545, paint: 0xd9402f }
  :finch_heir      => Spot { x: 196, y: 528, paint: 0x7a5fb0 }
  :dog_home        => Spot { x: 301, y: 475, paint: 0xe0a862 }
  :dog_lost        => Spot { x: 256, y: 485, paint: 0xffffff }
  :puppies         => Spot { x: 282, y: 506, paint: 0xe0a862 }
  :gate_shut       => Spot { x: 323, y: 540, paint: 0x3f7f5c }
  :pink_door       => Spot { x: 120, y: 500, paint: 0xff7fb0 }
  :cottage_boarded => Spot { x: 30, y: 445, paint: 0xcfc6b4 }
  :bicycle         => Spot { x: 285, y: 536, paint: 0xd9402f }
  :sunflowers      => Spot { x: 304, y: 412, paint: 0x5c3a1e }
  :rent_overdue    => Spot { x: 592, y: 514, paint: 0xffffff }
  :bakery_thriving => Spot { x: 425, y: 458, paint: 0xd9402f }
  :bakery_closed   => Spot { x: 450, y: 470, paint: 0x9aa0a6 }
  :sacks           => Spot { x: 454, y: 527, paint: 0xf5ead0 }
  :window_boxes    => Spot { x: 535, y: 390, paint: 0x7a4a30 }
  :bunting         => Spot { x: 535, y: 312, paint: 0xffd166 }
  :poppies         => Spot { x: 660, y: 500, paint: 0x5fa050 }
  :car_park        => Spot { x: 790, y: 490, paint: 0x5d5c68 }
  :caravan_jacked  => Spot { x: 868, y: 426, paint: 0xfff8e8 }
  :caravan_settled => Spot { x: 830, y: 520, paint: 0x6fc0c0 }
  :council_sign    => Spot { x: 712, y: 423, paint: 0xffd166 }
  :kite            => Spot { x: 870, y: 278, paint: 0xfff8e8 }
  :birdhouse       => Spot { x: 765, y: 380, paint: 0x4f9fd8 }
  :slate_loose     => Spot { x: 1198, y: 320, paint: 0x1f1c28 }
  :tarpaulin       => Spot { x: 1200, y: 302, paint: 0x2f7fe0 }
  :roof_fallen     => Spot { x: 1021, y: 331, paint: 0x5a3d2e }
  :copper_roof     => Spot { x: 1110, y: 120, paint: 0x3fb39a }
  :clock_open      => Spot { x: 1107, y: 240, paint: 0x2b2230 }
  :clock_stopped   => Spot { x: 1118, y: 234, paint: 0xb8b2a4 }
  :roof_appeal     => Spot { x: 1006, y: 392, paint: 0xd9402f }
  :roses           => Spot { x: 967, y: 385, paint: 0xff6f91 }
  :wall_half_built => Spot { x: 1398, y: 536, paint: 0xbdb5a7 }
  :wall_whole      => Spot { x: 1458, y: 504, paint: 0xb9b0a2 }
  :wall_tumbled    => Spot { x: 1278, y: 504, paint: 0xbdb5a7 }
  :van_parked      => Spot { x: 1290, y: 620, paint: 0x4f8fd0 }
  :van_wedged      => Spot { x: 1370, y: 640, paint: 0xd9402f }
  :elm_sapling     => Spot { x: 1400, y: 515, paint: 0xd8bd88 }
  :elm_young       => Spot { x: 1388, y: 400, paint: 0x3f8a50 }
  :elm_great       => Spot { x: 1300, y: 260, paint: 0x3f8a50 }
  :elm_dead        => Spot { x: 1330, y: 280, paint: 0x8a8280 }
  :willow_young    => Spot { x: 1492, y: 534, paint: 0x7a5a3c }
  :willow_grown    => Spot { x: 1506, y: 520, paint: 0x7a5a3c }
  :flood           => Spot { x: 330, y: 665, paint: 0x8a5a3c }
  :capsule_pit     => Spot { x: 1200, y: 885, paint: 0xc9d0d6 }
  :bench           => Spot { x: 290, y: 788, paint: 0xd08f50 }
  :slide           => Spot { x: 90, y: 829, paint: 0xffd166 }
  :cherry          => Spot { x: 1350, y: 930, paint: 0x6b4a36 }
  :wren_grown      => Spot { x: 416, y: 816, paint: 0x4a2c25 }
  :wren_old        => Spot { x: 416, y: 816, paint: 0xeeeae2 }
  :placards        => Spot { x: 306, y: 607, paint: 0xfff8e8 }
  :flyover         => Spot { x: 900, y: 180, paint: 0x7b7b84 }
  :party           => Spot { x: 210, y: 443, paint: 0xfff0b8 }
}

// A sight that's another with more added to it has that one's spot too.
table adds_to(sight: Sight) -> List<Sight> {
  :towers          => [:town]
  :finch_reading   => [:finch_old]
  :wall_half_built => [:wall_tumbled]
  :wall_whole      => [:wall_tumbled, :wall_half_built]
  :van_wedged      => [:van_parked]
  :willow_grown    => [:willow_young]
  _                => []
}

// Whether a sight's spot should show in a picture of this street.
pub fn should_show(sight: Sight, street: Street) -> Bool {
  street.sights.any((_, there) => there == sight or adds_to(there).has(sight))
}

// Whether a pixel has a sight's paint, as that looks in the light of this street and stop.
pub fn has_paint_of(pixel: TestColor, sight: Sight, street: Street, stop: Stop = :rest) -> Bool {
  expected = in_light(sight, street, stop)
  found = [pixel.r, pixel.g, pixel.b]
  [0, 1, 2].all(i => (expected[i] - F64(found[i])).abs() <= 4.0)
}

// The gift that has this pixel at its middle, where no wash goes over it.
pub fn gift_in(pixel: TestColor) -> Gift? {
  match (pixel.r << 16) | (pixel.g << 8) | pixel.b {
    0xd9402f => :letter
    0xffc61a => :savings
    0x4fc04a => :seeds
    else => none
  }
}

// The washes that go over the whole picture, which are blended as the canvas standard says.
fn in_light(sight: Sight, street: Street, stop: Stop) -> List<F64> {
  spot = spot_of(sight)
  var color = channels(spot.paint)
  is_shaded = street.has(:flyover) and 230.0 < spot.y < 760.0 and sight is not :flood | :placards
  if is_shaded {
    color = blend(color, channels(0x1e1c2c), 0.5 * (760.0 - spot.y) / 530.0)
  }

  if street.has(:storm) { color = multiply(color, 0x8f9cc0, 0.6) }
  if street.has(:dusk) and sight != :party { color = multiply(color, 0xc898b8, 0.55) }
  losses = wounds.count(wound => street.has(wound)) + if street.has(:flyover) { 2 } else { 0 }
  color = blend(color, List.filled(3, lightness(color)), 0.12 * F64(losses))
  if stop is :back(reach) {
    age = F64(Int(reach))
    color = blend(color, with_lightness(channels(0xb08a55), lightness(color)), 0.16 + 0.085 * age)
    color = multiply(color, 0xffe9c2, 0.3 + 0.08 * age)
  }

  color
}

fn channels(paint: Int) -> List<F64> { [16, 8, 0].map(shift => F64((paint >> shift) & 255)) }

fn lightness(color: [F64]) -> F64 { 0.3 * color[0] + 0.59 * color[1] + 0.11 * color[2] }

fn blend(under: [F64], over: [F64], share: F64) -> List<F64> {
  List.filled_by(3, i => under[i] + (over[i] - under[i]) * share)
}

fn multiply(color: [F64], paint: Int, share: F64) -> List<F64> {
  blend(color, List.filled_by(3, i => color[i] * channels(paint)[i] / 255.0), share)
}

// A hue loses as much of its color as it must, for every channel to stay in range.
fn with_lightness(hue: [F64], light: F64) -> List<F64> {
  offsets = hue.map(channel => channel - lightness(hue))
  rooms =
    offsets.map(offset => if offset > 0.0 { (255.0 - light) / offset } else { -light / offset })
  room = min(min(rooms[0], rooms[1]), min(rooms[2], 1.0))
  offsets.map(offset => light + offset * room)
}
