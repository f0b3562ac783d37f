// How each thing is shown: the spot that its pin points at, and what she notices about it.
import ../rules/plan { Chance }

// A pin hangs below its spot, unless that would crowd another on a phone.
pub data Pin { x: F64, y: F64, is_above: Bool = false }

pub table pin_of(chance: Chance) -> Pin {
  :gate         => Pin { x: 326, y: 566 }
  :letterbox    => Pin { x: 410, y: 512, is_above: true }
  :umbrella     => Pin { x: 92, y: 556 }
  :old_umbrella => Pin { x: 92, y: 556 }
  :top_sack     => Pin { x: 488, y: 514, is_above: true }
  :bottom_sack  => Pin { x: 488, y: 582 }
  :grass        => Pin { x: 722, y: 532 }
  :caravan      => Pin { x: 884, y: 540 }
  :sign         => Pin { x: 754, y: 424, is_above: true }
  :book         => Pin { x: 212, y: 556 }
  :slate        => Pin { x: 1218, y: 350 }
  :clock        => Pin { x: 1138, y: 196, is_above: true }
  :van          => Pin { x: 1290, y: 636 }
  :paint        => Pin { x: 142, y: 540 }
  :old_clock    => Pin { x: 1138, y: 196, is_above: true }
  :wall         => Pin { x: 1356, y: 530 }
  :bank         => Pin { x: 1492, y: 528 }
  :sapling      => Pin { x: 1400, y: 486 }
  :label        => Pin { x: 1086, y: 826 }
  :capsule      => Pin { x: 1266, y: 894 }
}

// These have to be true whether or not she has altered the thing.
pub fn clue(chance: Chance) -> Str {
  match chance {
    :gate => "It has stood open for years, and anyone can see that from the playground."
    :letterbox => """
      The usual place for a letter. Mr Finch is expecting one, and looks every half hour.
      """
    :umbrella => "Mr Finch opens it when it rains, and never otherwise."
    :old_umbrella => "Mr Finch opens it when it rains. Has this been a dry week?"
    :top_sack => "Rosa works from the top of the pile, and uses a sack every five or six days."
    :bottom_sack => "It's under both of the others, and will be the last that she opens."
    :grass => "It gets all the sun, and every child in the street runs over it."
    :caravan => """
      It's about to be let down off its jacks. No light will get under it until it's towed away.
      """
    :sign => "It's only pushed into the ground. One good tug would do it."
    :book => """
      He has just borrowed it. He won't open it, and he's famously slow to take things back.
      """
    :slate => "This is where the rain will start to get in."
    :clock => "It has just been cleaned, and won't be opened again for nineteen years."
    :van => "It's parked on the slope above the wall, and its brake is creaking."
    :paint => """
      It's for his door. He repaints that every twenty-five years, and always buys green.
      """
    :old_clock => "It has just been cleaned, and won't be opened again for twenty years."
    :wall => """
      There's a dry, dark gap in the middle. It'll keep anything for as long as the wall stands.
      """
    :bank => "It's soft, wet and sunny. Anything would come up here by spring."
    :sapling => "It's no taller than a man. It's hard to believe how big it gets."
    :label => "The council wrote “Open in 50 years” on it, and the ink is still wet."
    :capsule =>
      "There's a purse of new coins in it, a newspaper, and a corner for one thing of hers."
  }
}
