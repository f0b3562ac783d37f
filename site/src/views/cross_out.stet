// The notebook's way to take a standing change back. If that's refused, the notebook stays open.
import icons { Icon }
import ../rules/plan { Change }
import ../state/play

pub view CrossOut(change: Change, on.leave) {
  // The name gives the time, since the clock can hold the same gift from two of them.
  <button
    class="small cross-out"
    aria-label="Cross it out: {change.describe()}, {change.chance.reach.span} ago"
    on.click={if play.cross_out(change.chance) { on.leave() }}
  >
    <Icon name={icons.strikethrough}/>"Cross it out"
  </button>
}
