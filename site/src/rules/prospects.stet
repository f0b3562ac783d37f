// The trouble in each future, and whether her changes have put it right.
import ./calendar { Reach }
import ./history { street_at }
import ./plan { Plan }
import ./street { Sight }

// What goes wrong by the front of each swing, if nothing is done.
pub table trouble_at(reach: Reach) -> Sight {
  :hour         => :dog_lost
  :week         => :bakery_closed
  :year         => :car_park
  :ten_years    => :roof_fallen
  :thirty_years => :flood
  :sixty_years  => :flyover
}

pub fn is_rescued(plan: Plan, reach: Reach) -> Bool {
  not street_at(plan, reach.minutes).has(trouble_at(reach))
}

// The troubles that let the motorway through, though Wren is ready for it. There are none if she
// isn't ready, or if she wins.
pub fn troubles_in_her_way(plan: Plan) -> List<Reach> {
  if not street_at(plan, Reach.sixty_years.minutes).has(:placards) { return [] }
  Reach.all.filter(reach => reach != :sixty_years and not is_rescued(plan, reach))
}
