// How each chance is shown: its name, its pin's place in the picture, and what she notices about
// it.
import ../rules/plan { Chance }

pub data Pin { name: Str, x: F64, y: F64 }

pub table pin_of(chance: Chance) -> Pin {
  :gate         => Pin { name: "The garden gate", x: 332, y: 548 }
  :letterbox    => Pin { name: "The letterbox", x: 400, y: 478 }
  :umbrella     => Pin { name: "The furled umbrella", x: 66, y: 530 }
  :old_umbrella => Pin { name: "The furled umbrella", x: 66, y: 530 }
  :top_sack     => Pin { name: "The top flour sack", x: 514, y: 506 }
  :bottom_sack  => Pin { name: "The bottom flour sack", x: 514, y: 590 }
  :grass        => Pin { name: "The open grass", x: 742, y: 524 }
  :caravan      => Pin { name: "Under the caravan", x: 868, y: 540 }
  :sign         => Pin { name: "The council's sign", x: 712, y: 388 }
  :book         => Pin { name: "Mr Finch's library book", x: 140, y: 530 }
  :slate        => Pin { name: "The slipped slate", x: 1204, y: 274 }
  :clock        => Pin { name: "The library clock", x: 1172, y: 200 }
  :van          => Pin { name: "The milk van", x: 1400, y: 640 }
  :paint        => Pin { name: "Mr Finch's paint", x: 133, y: 500 }
  :old_clock    => Pin { name: "The library clock", x: 1172, y: 200 }
  :wall         => Pin { name: "The half-built wall", x: 1350, y: 490 }
  :bank         => Pin { name: "The bank of the brook", x: 1500, y: 500 }
  :sapling      => Pin { name: "The elm sapling", x: 1388, y: 404 }
  :label        => Pin { name: "The capsule's label", x: 1125, y: 736 }
  :capsule      => Pin { name: "The time capsule", x: 1240, y: 810 }
}

pub fn clue(chance: Chance) -> Str {
  match chance {
    :gate => "It has stood open for years, and anyone can see that from the playground."
    :letterbox => """
      The usual place for a letter. Mr Finch is expecting one, and looks every half hour.
      """
    :umbrella => "Mr Finch opens it when it rains, and never otherwise."
    :old_umbrella => "Mr Finch opens it when it rains. Has this been a dry week?"
    :top_sack => "Rosa works from the top of the pile, and uses a sack every five or six days."
    :bottom_sack => "It's under both of the others, and will be the last that she opens."
    :grass => "It gets all the sun, and every child in the street runs over it."
    :caravan => """
      It's about to be let down off its jacks. No light will get under it until it's towed away.
      """
    :sign => "It's only pushed into the ground. One good tug would do it."
    :book => """
      He has just borrowed it. He won't open it, and he's famously slow to take things back.
      """
    :slate => "This is where the rain will start to get in."
    :clock => "It has just been cleaned, and won't be opened again for nineteen years."
    :van => "It's parked on the slope above the wall, and its brake is creaking."
    :paint => """
      He's about to do his door. He repaints it every twenty-five years, and always buys green.
      """
    :old_clock => "It has just been cleaned, and won't be opened again for twenty years."
    :wall => """
      There's a dry, dark gap in the middle. It'll keep anything for as long as the wall stands.
      """
    :bank => "It's soft, wet and sunny. Anything would come up here by spring."
    :sapling => "It's no taller than a man. It's hard to believe how big it gets."
    :label => "It says “Open in 50 years”, and the ink is still wet."
    :capsule => "There's a purse of new coins in it, a newspaper, and room for one thing more."
  }
}
