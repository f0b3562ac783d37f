// The events that can go more than one way.
import ./street { wounds }
import ./world { World }

pub fn van_rolls(edit world: World) {
  if world.street.has(:van_parked) {
    world.open(:wall, :brook, "A milk van rolls into the wall, which is rebuilt stone for stone.")
  }
}

pub fn capsule_at_fifty(edit world: World) {
  if world.deeds.has(:label) {
    world.tell("The time capsule stays in the ground, with its purse of old coins.")
  } else {
    world.has_library_fund = true
    world.open(
      :capsule,
      :librarian,
      "The time capsule is dug up. Its coins go in the library's fund.",
    )
  }
}

pub fn bench_ordered(edit world: World) {
  if world.has_library_fund {
    world.has_library_fund = false
    world.bring(:bench, "The library spends its fund on a bench for the playground.")
  } else {
    world.tell("The library's fund is empty, so it can't buy the playground a bench.")
  }
}

pub fn thunder(edit world: World) {
  if world.street.has(:gate_shut) {
    world.tell(
      "Thunder cracks. Biscuit runs for the gate, finds it shut, and goes back to Mr Finch."
    )
  } else {
    world.bring(
      :dog_lost,
      "Thunder cracks. Biscuit bolts through the open gate, and keeps running.",
    )
  }
}

pub fn rent_day(edit world: World) {
  if world.street.has(:bakery_thriving) {
    world.tell("The landlord calls, and leaves with his rent and a bun.")
  } else {
    world.bring(:bakery_closed, "The landlord calls. Rosa can't pay, and the shutters come down.")
  }
}

pub fn council_meets(edit world: World) {
  world.remove_all([:sign])
  if world.street.has(:poppies) {
    world.tell("The council comes to pave the green, and hasn't the heart.")
  } else {
    world.bring(:car_park, "Nothing grows on the green, so the council paves it.")
  }
}

pub fn book_returned(edit world: World) {
  world.open(:book, :librarian, "Mr Finch returns a library book, thirteen years late.")
  if world.street.has(:dog_lost) {
    world.remove_all([:finch, :dog, :bicycle])
    world.bring(:cottage_boarded, "Mr Finch has given up waiting for Biscuit, and moves away.")
  } else {
    world.bring(:puppies, "Mr Finch can't stop to chat, since Biscuit has fathered puppies.")
  }
}

pub fn heavy_snow(edit world: World) {
  knows_of_rot = world.street.has(:roof_appeal)
  if knows_of_rot and world.has_library_fund {
    world.remove_all([:banner])
    world.bring(:copper_roof, "The library is roofed in copper, just before the heavy snow.")
  } else {
    world.show(:clock_stopped)
    world.bring(
      :roof_fallen,
      "Snow brings down the library roof. {why_roof_fell(knows_of_rot, world.has_library_fund)}",
    )
  }
}

table why_roof_fell(knows_of_rot: Bool, has_money: Bool) -> Str {
  true  | _     => "They knew of the rot, but had no money to mend it."
  false | true  => "There was money to mend it, but nobody knew of the rot."
  false | false => "Nobody knew of the rot, and there was no money to mend it."
}

pub fn great_rain(edit world: World) {
  world.show(:storm)
  if world.street.has(:willow_grown) {
    world.tell("It rains for nine days. The willow's roots hold the bank.")
  } else {
    world.bring(:flood, "It rains for nine days. No roots hold the bank, and it bursts.")
  }
}

pub fn capsule_at_hundred(edit world: World) {
  if world.deeds.has(:label) {
    world.open(:capsule, :wren, "The time capsule is a hundred. Wren is asked to open it.")
  }
}

pub fn motorway_planned(edit world: World) {
  if not world.street.has(:placards) {
    world.bring(:flyover, "A motorway is planned. Nobody hears of it until the diggers come.")
  } else if wounds.any(wound => world.street.has(wound)) {
    world.bring(
      :flyover,
      "A motorway is planned. Wren is ready, but too much of the street is lost.",
    )
  } else {
    world.remove_all([:campaign])
    world.bring(
      :party,
      "A motorway is planned. Wren is ready, the whole street marches, and they win.",
    )
  }
}
