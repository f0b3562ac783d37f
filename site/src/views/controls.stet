// The buttons that move the swing, and the ruler of all the times that it can reach.
import icons { Icon }
import ../play
import ../rules/calendar { Reach }
import ../rules/swing { Stop }
import ./words { title_of }

pub view Controls() {
  <div class="controls">
    <button disabled={play.goal is :back(_)} on.click={play.swing_back()}>
      <Icon name={icons.arrow_left}/>"Swing back"
    </button>
    <button class="primary" disabled={play.goal.pumped() is none} on.click={play.pump()}>
      <Icon name={icons.arrow_up}/>"Pump higher"
    </button>
    <button disabled={play.goal.slowed() is none} on.click={play.drag_feet()}>
      <Icon name={icons.arrow_down}/>"Drag feet"
    </button>
    <button disabled={play.goal is :front(_)} on.click={play.swing_forward()}>
      "Swing forward"<Icon name={icons.arrow_right}/>
    </button>
  </div>
}

pub view Ruler() {
  <nav class="ruler" aria-label="Times">
    for reach in Reach.all.reversed() { <Mark stop={:back(reach)}/> }
    <Mark stop={:rest}/>
    for reach in Reach.all { <Mark stop={:front(reach)}/> }
  </nav>
}

view Mark(stop: Stop) {
  live is_reached = stop.reach().map(reach => play.game.swing.has_reached(reach)) else true
  live is_troubled = @is_reached and stop is :front(reach) and not play.rescued.has(reach)

  <button
    class="plain mark"
    class.past={stop is :back(_)}
    class.future={stop is :front(_)}
    class.troubled={@is_troubled}
    class.rescued={stop is :front(reach) and play.rescued.has(reach)}
    class.mirror={stop != play.goal and stop.reach() == play.goal.reach()}
    aria-label={title_of(stop)}
    aria-current={if stop == play.goal { "time" } else { "false" }}
    disabled={not @is_reached}
    on.click={play.swing_to(stop)}
  >
    {stop.reach()?.short_span else "Today"}
  </button>
}
