// Where her gifts lie hidden, and what becomes of them. This is the reader's view and never Wren's,
// so no verdict depends on it.
import ./calendar { Reach }
import ./history { world_at }
import ./plan { Plan }
import ./world { Secret, Trail }

// The trail of each standing gift, in the order that they're found. Every nook has been opened by
// the front of the highest swing.
pub fn trails(plan: Plan) -> List<Trail> { world_at(plan, Reach.sixty_years.minutes).trails }

// The gifts that lie hidden at a time.
pub fn secrets_at(plan: Plan, time: Int) -> List<Secret> {
  // A gift is shown from her hiding it until just before its trail says that it's found.
  claim every secret: Secret {
    result.has(secret) == any trail in trails(plan) {
      trail.secret == secret and -secret.chance.reach.minutes <= time and time < trail.found_at
    }
  }

  trails(plan).filter(trail => trail.is_hidden_at(time)).map(trail => trail.secret)
}
