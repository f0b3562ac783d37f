// The street together with its secrets, as history is being played through.
import ./plan { Chance, Change, Gift, Nook }
import ./street { Feature, Sight, Street }

pub data Entry { time: Int, words: Text }

// Whoever is there when a nook is opened.
pub type Finder = finch | baker | librarian | wren | green | brook

// A gift in its hiding place.
pub data Secret { key chance: Chance, nook: Nook, gift: Gift }

// How a gift comes to light. `occasion` tells how its nook is opened, and `news` what the finder
// does. `sight` is what it becomes, if anything shows yet.
pub data Trail { secret: Secret, found_at: Int, occasion: Text, news: Text, sight: Sight? }

pub fn Secret.hidden_at(self) -> Int { -@chance.reach.minutes }

pub fn Trail.is_hidden_at(self, time: Int) -> Bool { @secret.hidden_at() <= time < @found_at }

pub data World {
  time: Int = 0,
  street: Street = Street {},
  story: List<Entry> = [],
  hidden: List<Secret> = [],
  trails: List<Trail> = [],
  deeds: List<Chance> = [],
  has_library_fund: Bool = false,
}

pub fn World.tell(edit self, words: Str) { @story.push(Entry { time: @time, words }) }

pub fn World.show(edit self, sight: Sight) { @street.show(sight) }

pub fn World.show_all(edit self, sights: [Sight]) {
  for sight in sights { @show(sight) }
}

pub fn World.remove_all(edit self, features: [Feature]) {
  for feature in features { @street.remove(feature) }
}

// One sight turns into another, if it's there at all.
pub fn World.grow(edit self, from: Sight, to: Sight) {
  if @street.has(from) { @show(to) }
}

// Shows a sight, and tells how it came about.
pub fn World.bring(edit self, sight: Sight, words: Str) {
  @show(sight)
  @tell(words)
}

// Makes one of her changes, at the time that she swung back to.
pub fn World.alter(edit self, change: Change) {
  match (change.chance.opening, change.act) {
    (:hide_in(nook), some(:hide(gift))) =>
      @hidden.push(Secret { chance: change.chance, nook, gift })
    (:deed(_), some(:do_deed)) => @do_deed(change.chance)
    else => {}
  }
}

fn World.do_deed(edit self, chance: Chance) {
  @deeds.push(chance)
  match chance {
    :gate => @bring(:gate_shut, "You shut the gate, and nobody opens it again.")
    :paint => @bring(:pink_door, "Mr Finch paints his door, and is surprised.")
    :van => @bring(:van_wedged, "You kick a brick under the milk van's wheel.")
    :label => @tell("The capsule's label now says 100 years.")
    :sign => {
      @street.remove(:sign)
      @tell("You pull up the sign, and the council never puts it back.")
    }
    :slate => {
      @street.remove(:roof)
      @tell("You nail the slate back, so the roof never leaks.")
    }
    :sapling => {
      @street.remove(:elm)
      @tell("You pull up the sapling, and nobody plants another.")
    }
    else => {}
  }
}

// Whatever is in the nook comes to light, and the finder makes use of it.
pub fn World.open(edit self, nook: Nook, finder: Finder, words: Str) {
  found = @hidden.filter(hidden => hidden.nook == nook)
  @hidden.retain(hidden => hidden.nook != nook)
  @tell(words)
  for secret in found {
    (sight, news) = (sight_from(finder, secret.gift), news_of(finder, secret.gift))
    if sight is some(shown) { @show(shown) } else { @has_library_fund = true }
    @tell(news)
    @trails.push(Trail { secret, found_at: @time, occasion: words, news, sight })
  }
}

// Only the librarian's savings leave no mark at once, since they go into a fund.
table sight_from(finder: Finder, gift: Gift) -> Sight? {
  :finch           | :letter  => :gate_shut
  :finch           | :savings => :bicycle
  :finch           | :seeds   => :sunflowers
  :baker           | :letter  => :bunting
  :baker           | :savings => :bakery_thriving
  :baker           | :seeds   => :window_boxes
  :librarian       | :letter  => :roof_appeal
  :librarian       | :savings => none
  :librarian       | :seeds   => :roses
  :wren            | :letter  => :placards
  :wren            | :savings => :slide
  :wren            | :seeds   => :cherry
  :green or :brook | :letter  => :kite
  :green or :brook | :savings => :birdhouse
  :green           | :seeds   => :poppies
  :brook           | :seeds   => :willow_young
}

table news_of(finder: Finder, gift: Gift) -> Str {
  :finch           | :letter  => "He reads your letter twice, and goes to shut his gate."
  :finch           | :savings => "He finds your savings, and buys the red bicycle that he always wanted."
  :finch           | :seeds   => "Your seeds spill along his wall, and sunflowers shoot up."
  :baker           | :letter  => "Your letter can't pay her rent, but it cheers her into hanging bunting."
  :baker           | :savings => "She finds your savings. They pay the rent, with enough over for an awning."
  :baker           | :seeds   => "She finds your seeds, and sows them in window boxes."
  :librarian       | :letter  => "The librarian reads your letter, finds the rot, and hangs out a banner."
  :librarian       | :savings => "The librarian finds your savings, and puts them in the library's fund."
  :librarian       | :seeds   => "The librarian finds your seeds, and roses start up the walls."
  :wren            | :letter  => "She reads her own handwriting, remembers it all, and starts on the placards."
  :wren            | :savings => "She finds her own savings, and buys the playground a slide."
  :wren            | :seeds   => "She finds her own seeds, and one of them is a cherry."
  :green or :brook | :letter  => "Some children find your letter, and make a kite of it."
  :green or :brook | :savings => "Some children find your savings, and put up a birdhouse."
  :green           | :seeds   => "The sun reaches your seeds, and poppies cover the green."
  :brook           | :seeds   => "The sun reaches your seeds, and a willow takes root in the bank."
}

test "a gift is found once, and only when its own nook is opened" {
  var world = World {}
  world.alter(Change { chance: :top_sack, act: :hide(:seeds) })
  world.open(:bottom_sack, :baker, "She opens one.")
  expect not world.street.has(:window_boxes)

  world.open(:top_sack, :baker, "She opens the other.")
  expect world.street.has(:window_boxes)
  world.open(:top_sack, :finch, "He looks in it too.")
  expect not world.street.has(:sunflowers) and world.story.size == 4
}

test "whoever finds a gift is said to find that gift" {
  (finder, gift) = (Finder.all[each(0..Finder.all.size)], each(Gift.letter, :savings, :seeds))
  word = if finder == :wren and gift == :letter { "handwriting" } else { gift.name }
  expect news_of(finder, gift).contains(word)
}
