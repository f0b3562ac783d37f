// All that can be seen from the playground at one time. The painter is given nothing else about the
// story, so a thing that isn't in a Street is hidden.
import json { Json }

// A part of the view. `absent` is the fact that holds when the street has no sight of it.
pub table Feature | absent: Str {
  sky             | "The sky is clear."
  skyline         | "There are only fields behind the street."
  finch           | "There's nobody outside the cottage."
  dog             | "There's no dog at the cottage."
  gate            | "Mr Finch's gate stands open."
  door            | "The cottage door is green."
  cottage         | "Somebody lives in the cottage."
  bicycle         | "There's no bicycle at the cottage."
  sunflowers      | "No sunflowers grow at the cottage."
  bakery          | "The bakery is open."
  sacks           | "There are no sacks outside the bakery."
  window_boxes    | "The bakery's windowsills are bare."
  bunting         | "There's no bunting on the bakery."
  green           | "The green is bare, trodden grass."
  caravan         | "There's no caravan on the green."
  sign            | "There's no sign on the green."
  kite            | "There's no kite over the green."
  birdhouse       | "There's no birdhouse by the green."
  roof            | "The library roof has all its slates."
  clock           | "The library clock is going."
  banner          | "No banner hangs on the library."
  roses           | "The library's walls are bare."
  wall            | "There's no wall by the brook."
  van             | "There's no van in the road."
  elm             | "There's no elm by the brook."
  willow          | "No willow grows by the brook."
  brook           | "The brook runs between its banks."
  capsule         | "The playground's turf is whole."
  bench           | "There's no bench in the playground."
  slide           | "There's no slide in the playground."
  cherry          | "There's no cherry tree in the playground."
  wren            | "Wren is only on the swing."
  campaign        | "There are no placards in the street."
  fate            | "The sky over the street is open."
}

// One way that a feature can look, and the fact that says so.
pub table Sight   | feature: Feature | fact: Str {
  dawn            | :sky             | "It's early morning."
  clouding        | :sky             | "Clouds are gathering."
  storm           | :sky             | "It's pouring with rain."
  dusk            | :sky             | "The sun is going down."
  town            | :skyline         | "The town has spread behind the street."
  towers          | :skyline         | "Towers stand behind the street."
  finch_boy       | :finch           | "A boy stands outside the cottage."
  finch_man       | :finch           | "Young Mr Finch is outside his cottage."
  finch_old       | :finch           | "Old Mr Finch is outside his cottage."
  finch_reading   | :finch           | "Mr Finch is walking home with a library book."
  finch_heir      | :finch           | "Mr Finch's granddaughter is outside the cottage."
  dog_home        | :dog             | "Biscuit the dog is in the garden."
  dog_lost        | :dog             | "Biscuit is gone from the garden."
  puppies         | :dog             | "Puppies are playing in the garden."
  gate_shut       | :gate            | "Mr Finch's gate is shut."
  pink_door       | :door            | "The cottage door is pink."
  cottage_boarded | :cottage         | "The cottage is boarded up."
  bicycle         | :bicycle         | "A red bicycle leans on Mr Finch's fence."
  sunflowers      | :sunflowers      | "Sunflowers stand by Mr Finch's wall."
  rent_overdue    | :bakery          | "The bakery has a faded awning and a rent notice."
  bakery_thriving | :bakery          | "The bakery has a new striped awning."
  bakery_closed   | :bakery          | "The bakery is shuttered."
  sacks           | :sacks           | "Flour sacks are stacked outside the bakery."
  window_boxes    | :window_boxes    | "Geraniums spill from the bakery's windowsills."
  bunting         | :bunting         | "Bunting hangs across the bakery."
  poppies         | :green           | "The green is red with poppies."
  car_park        | :green           | "The green is a car park."
  caravan_jacked  | :caravan         | "A caravan is up on jacks on the green."
  caravan_settled | :caravan         | "An old caravan sits on the green."
  council_sign    | :sign            | "A council sign stands on the green."
  kite            | :kite            | "A paper kite flies over the green."
  birdhouse       | :birdhouse       | "A birdhouse stands by the green."
  slate_loose     | :roof            | "A slate has slipped on the library roof."
  tarpaulin       | :roof            | "A blue tarpaulin covers part of the library roof."
  roof_fallen     | :roof            | "The library roof has fallen in."
  copper_roof     | :roof            | "The library has a new copper roof."
  clock_open      | :clock           | "The library clock is open for cleaning."
  clock_stopped   | :clock           | "The library clock has stopped."
  roof_appeal     | :banner          | "A Save Our Roof banner hangs on the library."
  roses           | :roses           | "Roses climb the library's walls."
  wall_half_built | :wall            | "A wall is going up by the brook."
  wall_whole      | :wall            | "A stone wall runs down to the brook."
  wall_tumbled    | :wall            | "The wall by the brook has tumbled."
  van_parked      | :van             | "A milk van is parked on the slope."
  van_wedged      | :van             | "A milk van has a brick under its wheel."
  elm_sapling     | :elm             | "An elm sapling is tied to a stake."
  elm_young       | :elm             | "A young elm stands by the brook."
  elm_great       | :elm             | "A great elm stands by the brook."
  elm_dead        | :elm             | "The elm is dead."
  willow_young    | :willow          | "A young willow grows by the brook."
  willow_grown    | :willow          | "A tall willow leans over the brook."
  flood           | :brook           | "The brook has taken the road."
  capsule_pit     | :capsule         | "A time capsule lies open in a pit."
  bench           | :bench           | "A bench stands in the playground."
  slide           | :slide           | "A yellow slide stands in the playground."
  cherry          | :cherry          | "A cherry tree blossoms in the playground."
  wren_grown      | :wren            | "A woman in a red scarf is watching the swing."
  wren_old        | :wren            | "An old woman in a red scarf is watching the swing."
  placards        | :campaign        | "Save Linnet Street placards line the pavement."
  flyover         | :fate            | "A motorway runs over the roofs."
  party           | :fate            | "The street is strung with lanterns."
}

pub Sight is Json

// The lasting marks of what can go wrong. A street that has any is too weak to stop the motorway.
pub const wounds: List<Sight> = [:cottage_boarded, :bakery_closed, :car_park, :roof_fallen, :flood]

// The sights that rescue nothing, but that only her changes can bring about.
pub const surprises: List<Sight> = [
  :bicycle, :sunflowers, :bunting, :window_boxes, :kite, :birdhouse, :roses, :pink_door, :slide,
  :cherry,
]

pub data Street { sights: Map<Feature, Sight> = Map() }

pub fn Street.look(self, feature: Feature) -> Sight? { @sights.get(feature) }

pub fn Street.has(self, sight: Sight) -> Bool { @look(sight.feature) == sight }

// This replaces whatever the sight's feature looked like before.
pub fn Street.show(edit self, sight: Sight) { @sights[sight.feature] = sight }

pub fn Street.remove(edit self, feature: Feature) { _ = @sights.swap_remove(feature) }

pub fn Street.fact(self, feature: Feature) -> Str {
  if @look(feature) is some(sight) { sight.fact } else { feature.absent }
}

// The features that don't look the same in the two streets.
pub fn Street.differences(self, other: Street) -> List<Feature> {
  claim every feature: Feature {
    result.has(feature) == (@look(feature) != other.look(feature))
  }

  Feature.all.filter(feature => @look(feature) != other.look(feature))
}

test "a sight replaces the one before it, and only that feature differs" {
  var before = Street {}
  before.show(:elm_young)
  before.show(:bench)
  var after = copy before
  after.show(:elm_great)
  expect after.has(:elm_great) and not after.has(:elm_young)
  expect before.differences(after) == [Feature.elm]

  after.remove(:bench)
  expect before.differences(after) == [Feature.elm, Feature.bench]
  expect after.fact(:bench) == "There's no bench in the playground."
}

test "no two facts read the same, so a refusal always shows a difference" {
  facts = Sight.all.map(sight => sight.fact) + Feature.all.map(feature => feature.absent)
  expect Set.of(facts).size == facts.size
}
