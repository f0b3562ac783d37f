// A hundred and twenty years of Linnet Street. Every scene is made by playing these events from the
// start, with her changes in their places, so nothing about a scene is ever stored.
import ./calendar { Reach, day, hour, month, week, year }
import ./plan { Chance, Change, Plan }
import ./street { Street }
import ./turning_points
import ./world { World }

table Event           | time: Int {
  playground_opens    | -60 * year - hour
  visit_sixty_years   | -60 * year
  capsule_buried      | -60 * year + hour
  town_spreads        | -40 * year
  busy_summer         | -30 * year - hour
  visit_thirty_years  | -30 * year
  wall_finished       | -30 * year + day
  bank_thaws          | -30 * year + 6 * month
  years_pass          | -15 * year
  clock_cleaned       | -10 * year - hour
  visit_ten_years     | -10 * year
  van_rolls           | -10 * year + hour
  capsule_at_fifty    | -10 * year + day
  bench_ordered       | -10 * year + month
  door_repainted      | -5 * year
  roof_leaks          | -2 * year
  caravan_arrives     | -year - hour
  visit_year          | -year
  caravan_lowered     | -year + hour
  spring_comes        | -6 * month
  flour_delivered     | -week - hour
  visit_week          | -week
  top_sack_opened     | -6 * day
  shower              | -3 * day
  visit_hour          | -hour
  post_collected      | -30
  clouds_gather       | -10
  storm_breaks        | 40
  thunder             | 50
  storm_passes        | 3 * hour
  bottom_sack_opened  | 5 * day
  rent_day            | 6 * day
  caravan_towed       | 8 * month
  council_meets       | 11 * month
  book_returned       | 3 * year
  wall_tumbles        | 8 * year
  clock_cleaned_again | 9 * year
  heavy_snow          | 10 * year - month
  elm_dies            | 15 * year
  towers_rise         | 20 * year
  great_rain          | 30 * year
  rain_ends           | 30 * year + week
  capsule_at_hundred  | 40 * year
  motorway_planned    | 59 * year
  last_evening        | 60 * year
}

claim every i in 1..Event.all.size { Event.all[i - 1].time < Event.all[i].time }

// The event that's the back of each swing.
spec fn visit_to(reach: Reach) -> Event {
  claim result.time == -reach.minutes

  match reach {
    :hour => :visit_hour
    :week => :visit_week
    :year => :visit_year
    :ten_years => :visit_ten_years
    :thirty_years => :visit_thirty_years
    :sixty_years => :visit_sixty_years
  }
}

// The world at `time`, after all that has happened by then.
pub fn world_at(plan: Plan, time: Int) -> World {
  // Every event up to that time is played.
  claim every event: Event {
    if event.time <= time { happen(_, event, _) called }
  }

  // No later one is, and they're played once each, in the order of their times.
  claim before happen(_, event, _) {
    event.time <= time
      and every other: Event { (happen(_, other, _) called) == (other.time < event.time) }
  }

  // Every change of hers up to that time is made.
  claim every chance: Chance {
    if plan.act(chance) is some(act) and -chance.reach.minutes <= time {
      World.alter(_, Change { chance, act }) called
    }
  }

  // No other change is made, and each is made at the very time that she swung back to.
  claim before World.alter(world, change) {
    change.act == plan.act(change.chance) and world.time == -change.chance.reach.minutes
  }

  var world = World {}
  for at, event in Event.all {
    invariant every other: Event { (Int(other) < at) == happen(_, other, _) called }
    invariant every chance: Chance {
      if plan.act(chance) is some(act) and Int(visit_to(chance.reach)) < at {
        World.alter(_, Change { chance, act }) called
      }
    }

    if event.time > time { break }
    prove every other: Event { (Int(other) < at) == (other.time < event.time) }
    world.time = event.time
    happen(edit world, event, plan)
  }

  world
}

pub fn street_at(plan: Plan, time: Int) -> Street { world_at(plan, time).street }

fn visit(edit world: World, reach: Reach, plan: Plan) {
  claim every chance: Chance {
    if plan.act(chance) is some(act) and chance.reach == reach {
      World.alter(_, Change { chance, act }) called
    }
  }

  changes = plan.changes()
  for at, change in changes {
    invariant every done in changes[..at] {
      if done.chance.reach == reach { World.alter(_, done) called }
    }

    if change.chance.reach == reach { world.alter(change) }
  }
}

fn happen(edit world: World, event: Event, plan: Plan) {
  match event {
    :playground_opens => world.show_all([:dawn, :finch_boy, :elm_sapling, :capsule_pit])
    :visit_sixty_years => visit(edit world, :sixty_years, plan)
    :capsule_buried => world.remove_all([:capsule, :sky])
    :town_spreads => {
      world.show_all([:town, :finch_man])
      world.grow(:elm_sapling, :elm_young)
    }
    :busy_summer => world.show_all([:wall_half_built, :clock_open])
    :visit_thirty_years => visit(edit world, :thirty_years, plan)
    :wall_finished => {
      world.show(:wall_whole)
      world.remove_all([:clock])
    }
    :bank_thaws => world.open(:bank, :brook, "Spring thaws the bank of the brook.")
    :years_pass => {
      world.show(:finch_old)
      world.grow(:elm_young, :elm_great)
      world.grow(:willow_young, :willow_grown)
    }
    :clock_cleaned => {
      world.show_all([:clock_open, :slate_loose, :van_parked, :finch_reading])
      world.open(:clock, :librarian, "The library clock is opened for cleaning.")
    }
    :visit_ten_years => visit(edit world, :ten_years, plan)
    :van_rolls => {
      turning_points.van_rolls(edit world)
      world.remove_all([:van, :clock])
      world.show(:finch_old)
    }
    :capsule_at_fifty => turning_points.capsule_at_fifty(edit world)
    :bench_ordered => turning_points.bench_ordered(edit world)
    :door_repainted => world.remove_all([:door])
    :roof_leaks => {
      world.show(:dog_home)
      world.grow(:slate_loose, :tarpaulin)
      world.grow(:willow_young, :willow_grown)
    }
    :caravan_arrives => world.show_all([:caravan_jacked, :council_sign])
    :visit_year => visit(edit world, :year, plan)
    :caravan_lowered => world.show(:caravan_settled)
    :spring_comes => world.open(:grass, :green, "Spring comes to the open grass on the green.")
    :flour_delivered => world.show_all([:sacks, :rent_overdue])
    :visit_week => visit(edit world, :week, plan)
    :top_sack_opened => {
      world.remove_all([:sacks])
      world.open(:top_sack, :baker, "Rosa Bell opens the top sack of flour.")
    }
    :shower => world.open(:umbrella, :finch, "There's a shower, and Mr Finch opens his umbrella.")
    :visit_hour => visit(edit world, :hour, plan)
    :post_collected => world.open(:letterbox, :finch, "Mr Finch looks in his letterbox.")
    :clouds_gather => world.show(:clouding)
    :storm_breaks => {
      world.show(:storm)
      world.open(:umbrella, :finch, "The storm breaks, and Mr Finch opens his umbrella.")
    }
    :thunder => turning_points.thunder(edit world)
    :storm_passes | :rain_ends => world.remove_all([:sky])
    :bottom_sack_opened => world.open(:bottom_sack, :baker, "Rosa Bell gets down to her last sack.")
    :rent_day => turning_points.rent_day(edit world)
    :caravan_towed => {
      world.remove_all([:caravan])
      world.open(:caravan, :green, "The caravan is towed off the green.")
    }
    :council_meets => turning_points.council_meets(edit world)
    :book_returned => turning_points.book_returned(edit world)
    :wall_tumbles => {
      world.show_all([:wall_tumbled, :wren_grown])
      world.open(:wall, :brook, "A hard frost brings down the wall by the brook.")
    }
    :clock_cleaned_again => world.open(:clock, :librarian, "The library clock is cleaned again.")
    :heavy_snow => turning_points.heavy_snow(edit world)
    :elm_dies => world.bring(:elm_dead, "The great elm dies, and its roots let go of the bank.")
    :towers_rise => {
      world.show(:towers)
      world.grow(:willow_young, :willow_grown)
      world.grow(:finch_old, :finch_heir)
    }
    :great_rain => turning_points.great_rain(edit world)
    :capsule_at_hundred => turning_points.capsule_at_hundred(edit world)
    :motorway_planned => turning_points.motorway_planned(edit world)
    :last_evening => world.show_all([:dusk, :wren_old])
  }
}
