// The way back to a kept refusal that would work now.
import icons { Icon }
import ../rules/plan { Change }
import ../state/play

pub view TryIt(change: Change, on.leave) {
  <button
    class="primary small"
    aria-label="Try it: {change.describe()}"
    on.click={
      play.try_again(change)
      on.leave()
    }
  >
    <Icon name={icons.arrow_left}/>"Try it"
  </button>
}
