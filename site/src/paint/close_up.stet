// A close look at one part of the street, for comparing two todays or following a gift.
import browser
import ../rules/plan { Nook }
import ../rules/street { Feature, Sight, Street }
import ../rules/world { Secret }
import ./pen { Pen, height, width }
import ./scene { paint_street }
import ./secrets { paint_secret, place_of }

pub const close_up_width = 600.0
pub const close_up_height = 375.0

// What a close-up is of. Only a `secret` shows anything that Wren couldn't see.
pub type Subject = feature(Feature) | sight(Sight) | place(Nook) | secret(Secret)

// The middle of a feature, and how much of the picture's width it takes to show it.
table frame_of(feature: Feature) -> (F64, F64, F64) {
  :sky or :skyline or :fate or :brook => (800, 500, 1600)
  :finch or :door or :cottage         => (150, 480, 400)
  :dog                                => (290, 512, 290)
  :gate or :bicycle                   => (310, 525, 240)
  :sunflowers                         => (280, 480, 320)
  :bakery or :sacks                   => (535, 495, 330)
  :window_boxes or :bunting           => (535, 335, 330)
  :green or :caravan or :sign         => (790, 480, 380)
  :kite or :birdhouse                 => (820, 330, 460)
  :roof or :banner                    => (1130, 345, 380)
  :clock                              => (1107, 216, 260)
  :roses                              => (1110, 460, 420)
  :wall or :van                       => (1350, 570, 400)
  :elm or :willow                     => (1400, 340, 800)
  :bench or :slide or :campaign       => (330, 800, 680)
  :capsule or :cherry                 => (1280, 830, 640)
  :wren                               => (420, 830, 640)
}

fn frame_around(subject: Subject, street: Street) -> (F64, F64, F64) {
  match subject {
    :feature(feature) => frame_of(feature)

    // It would be lost in a frame that has room for the grown tree.
    :sight(:willow_young) => (1450, 490, 300)
    :sight(sight) => frame_of(sight.feature)
    :secret(secret) => frame_around(:place(secret.nook), street)
    :place(nook) => {
      (x, y) = place_of(nook, street)
      (x, y - 20.0, if nook == :capsule { 520.0 } else { 340.0 })
    }
  }
}

pub fn paint_close_up(pen: Pen, street: Street, subject: Subject) {
  (x, y, across) = frame_around(subject, street)
  scale = close_up_width / across
  down = close_up_height / scale
  left = (x - across / 2.0).clamp(0.0, width - across)
  top = (y - down / 2.0).clamp(0.0, height - down)

  // Two shapes may meet in the middle of a pixel, where an earlier picture would show through.
  pen.context.clear_rect(0, 0, close_up_width, close_up_height)
  pen.at(-left * scale, -top * scale, scale: scale, () => {
    paint_street(pen, street, 0)
    if subject is :secret(secret) { paint_secret(pen, street, secret, scale: 0.6) }
  })
}

test "every frame fits inside the picture" {
  for feature in Feature.all {
    across = frame_of(feature).2
    expect across <= width and across * close_up_height / close_up_width <= height
  }
}
