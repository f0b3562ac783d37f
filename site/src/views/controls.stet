// The buttons and keys that move the swing, and the ruler of all the times that it can reach.
import icons { Icon }
import widgets/shortcuts
import ../rules/calendar { Reach }
import ../rules/swing { Stop }
import ../state/flight
import ../state/play
import ./words { title_of }

table Move | label: Str      | keys: Str {
  back     | "Swing back"    | "left"
  pump     | "Pump higher"   | "up"
  drag     | "Drag feet"     | "down"
  forward  | "Swing forward" | "right"
}

// Where a move leads, if it can be made. It goes on from her goal, so that pumps add up in mid-air.
fn destination(move: Move, goal: Stop) -> Stop? {
  reach = goal.reach() else :hour
  match move {
    :back => if goal is :back(_) { none } else { :back(reach) }
    :pump => goal.pumped()
    :drag => goal.slowed()
    :forward => if goal is :front(_) { none } else { :front(reach) }
  }
}

fn make(move: Move) {
  if destination(move, flight.goal) is some(stop) { flight.swing_to(stop) }
}

var listener = shortcuts.Listener()

pub fn press_key(event: KeyEvent) {
  commands =
    Move.all.map(move => shortcuts.Command { id: move, label: move.label, keys: move.keys })
  if @listener.press(event, commands) is some(move) and not event.repeat { make(move) }
}

pub view Controls() {
  <div class="controls">
    for move in Move.all {
      <button
        class.primary={move == :pump}
        disabled={destination(move, flight.goal) is none}
        on.click={make(move)}
      >
        match move {
          :back => <Icon name={icons.arrow_left}/>
          :pump => <Icon name={icons.arrow_up}/>
          :drag => <Icon name={icons.arrow_down}/>
          :forward => <Icon name={icons.arrow_right}/>
        }
        {move.label}
      </button>
    }
  </div>
}

pub view Ruler() {
  <nav class="ruler" aria-label="Times">
    for reach in Reach.all.reversed() { <Mark stop={:back(reach)}/> }
    <Mark stop={:rest}/>
    for reach in Reach.all { <Mark stop={:front(reach)}/> }
  </nav>
}

view Mark(stop: Stop) {
  live is_reached = stop.reach().map(reach => play.game.swing.has_reached(reach)) else true
  live is_troubled = @is_reached and stop is :front(reach) and not play.rescued.has(reach)

  <button
    class="plain mark"
    class.past={stop is :back(_)}
    class.future={stop is :front(_)}
    class.troubled={@is_troubled}
    class.rescued={stop is :front(reach) and play.rescued.has(reach)}
    class.mirror={stop != flight.goal and stop.reach() == flight.goal.reach()}
    aria-label={title_of(stop)}
    aria-current={if stop == flight.goal { "time" } else { "false" }}
    disabled={not @is_reached}
    on.click={flight.swing_to(stop)}
  >
    {stop.reach()?.short_span else "Today"}
  </button>
}
