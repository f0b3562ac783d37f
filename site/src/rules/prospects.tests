import ./helpers { hide, plan_of, solution }
import ./plan { Change }

fn rescued(changes: [Change]) -> List<Reach> {
  Reach.all.filter(reach => is_rescued(plan_of(changes), reach))
}

expect rescued([]).is_empty()
expect rescued([hide(:savings, :bottom_sack), hide(:savings, :umbrella)]) == [Reach.week]
expect rescued(solution()) == Reach.all
