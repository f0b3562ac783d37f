// The leaf for the back of a swing, where one thing can be altered.
import icons { Icon }
import ../rules/calendar { Reach }
import ../rules/plan { Act, Chance, Change, chances_at }
import ../state/play
import ../state/reading
import ./clues { clue }
import ./gift_icon { GiftIcon }
import ./hints { Help }
import ./script { headline, past_scene }

pub view Past(reach: Reach) {
  // A pin opens a thing while she's here, and "Try it" may have one open as she arrives.
  task scroll_to_open_thing {
    restart on reading.scroll_requests

    chance = reading.open_thing else return
    await next_draw()

    // The focus would scroll further than it needs to, if the name weren't in sight by then. The
    // choices come last, so that they show even if the name has to go.
    Window.scroll_into_view("chance-{chance.name}")
    Window.focus("chance-{chance.name}")
    Window.scroll_into_view("choices")
  }

  <p class="prose">{past_scene(reach)}</p>
  <h3>"Alter one thing"</h3>
  <ol class="chances">
    for i, chance in chances_at(reach) key chance { <Thing chance={chance} number={i + 1}/> }
  </ol>
  if not play.rescued.has(reach) {
    <h3>"To put right: {headline(reach, false)}"</h3>
    <Help reach={reach}/>
  }
}

view Thing(chance: Chance, number: Int) {
  live is_open = reading.open_thing == chance
  live act = play.plan.act(chance)

  <li class.open={@is_open}>
    <button
      id="chance-{chance.name}"
      class="plain thing"
      aria-label={chance.thing}
      aria-expanded={@is_open}
      on.click={reading.toggle_thing(chance)}
    >
      <span class="numeral">{number}</span>
      {chance.thing}
      if @act is some(act) {
        <span class="tag">
          {if act is :hide(gift) { gift.label } else { "Altered" }}
        </span>
      }
    </button>
    if @is_open { <Choices chance={chance} current={@act}/> }
  </li>
}

view Choices(chance: Chance, current: Act?) {
  live blocked = chance.acts().filter(act => play.game.is_still_blocked(Change { chance, act }))

  <p class="clue">{clue(chance)}</p>
  <div id="choices">
    <div class="acts">
      for act in chance.acts() key act {
        change = Change { chance, act }
        <button
          class.blocked={@blocked.has(act)}
          aria-label={change.describe()}
          aria-describedby={if @blocked.has(act) { "still-blocked" } else { none }}
          disabled={act == current}
          on.click={play.alter(change)}
        >
          if act is :hide(gift) { <GiftIcon gift={gift}/>{gift.label} } else { {change.describe()} }
          if @blocked.has(act) { <span class="stamp"><Icon name={icons.ban}/></span> }
        </button>
      }
    </div>
    if not @blocked.is_empty() {
      <p id="still-blocked"><Icon name={icons.ban}/>"Refused before, and still blocked"</p>
    }
    if current is not none {
      <button class="link" on.click={play.alter(Change { chance, act: none })}>
        "Put it back as it was"
      </button>
    }
  </div>
}
