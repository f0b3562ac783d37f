// A standing gift's trail, which opens to where she hid it and what it became.
import icons { Icon }
import ../paint/close_up as paint { Subject }
import ../rules/calendar { describe, today }
import ../rules/history { street_at }
import ../rules/world { Trail }
import ../state/play
import ./close_up { CloseUp }

pub view TrailToggle(trail: Trail) {
  var is_open = false
  live secret = trail.secret
  live when_hidden = describe(@secret.hidden_at())
  live became = if trail.sight is some(sight) { Subject.sight(sight) } else { :place(@secret.nook) }

  <button
    class="link"
    aria-label="Trail of {@secret.gift.phrase} {@secret.nook.place}, {@when_hidden}"
    aria-expanded={@is_open}
    on.click={
      @is_open = not @is_open
      await next_draw()
      if @is_open { Window.scroll_into_view("trail-{@secret.chance.name}") }
    }
  >
    <Icon name={if @is_open { icons.chevron_down } else { icons.chevron_right }}/>"Trail"
  </button>
  if @is_open {
    <div id="trail-{@secret.chance.name}" class="trail">
      <Moment class="hiding" time={@secret.hidden_at()} subject={:secret(@secret)}>
        <span>"{@secret.gift.label} {@secret.nook.place}."</span>
      </Moment>
      <Moment class="finding" time={trail.found_at} subject={@became}>
        <span>{trail.occasion}</span>" "<span class="news">{trail.news}</span>
      </Moment>
      <div class="today">
        if trail.is_hidden_at(today) { "Still hidden today" } else { "No longer hidden today" }
      </div>
    </div>
  }
}

view Moment(time: Int, subject: Subject, children: view(), ...figure) {
  live street = street_at(play.plan, time)

  <figure ...>
    <CloseUp street={@street} subject={subject}/>
    <figcaption><b>{describe(time)}</b>children()</figcaption>
  </figure>
}
