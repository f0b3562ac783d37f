// Wren's notebook, which lists every change that stands and every refusal that's kept.
import widgets/dialog
import ../rules/calendar { Reach }
import ../rules/dependents { dependents_of }
import ../rules/plan { Change }
import ../rules/secrets { trails }
import ../rules/street { surprises }
import ../state/play
import ../state/saves
import ./cross_out { CrossOut }
import ./script { headline }
import ./trail { TrailToggle }
import ./try_it { TryIt }
import ./words { facts_of, title_of }

pub view Notebook(on.close) {
  live reached = Reach.all.filter(reach => play.game.swing.has_reached(reach))

  action start_over() {
    skip if running

    detail = "Every change will be undone, and the street will go wrong again."
    if await dialog.confirm(
      "Start over?",
      detail: detail,
      accept: "Undo it all",
      is_destructive: true,
    ) {
      saves.start_over()
      await on.close()
    }
  }

  <dialog.Dialog class="notebook light" aria-labelledby="notebook-title" on.close={on.close()}>
    <h2 id="notebook-title" tabindex="-1" autofocus>"Wren's notebook"</h2>
    if @reached.is_empty() {
      <p class="prose">"It's blank so far. Pump the swing to fill it."</p>
    }
    for reach in @reached { <Swing reach={reach} on.leave={on.close()}/> }
    <h3>"Surprises seen: {play.seen.size} of {surprises.size}"</h3>
    if play.seen.is_empty() {
      <p class="muted">"The wrong gift in the right place can still come to something."</p>
    }
    <ul class="surprises">
      for sight in play.seen { <li>{sight.fact}</li> }
    </ul>
    <footer>
      <button class="ghost" disabled={@reached.is_empty()} on.click={start_over()}>
        "Start over"
      </button>
      <button class="primary" on.click={on.close()}>"Back to the swing"</button>
    </footer>
  </dialog.Dialog>
}

view Swing(reach: Reach, on.leave) {
  live changes = play.plan.changes().filter(change => change.chance.reach == reach)
  live kept = play.game.kept.keys().filter(change => change.chance.reach == reach)
  live is_rescued = play.rescued.has(reach)

  <div class="swing">
    <div class="cause">
      <h3>{title_of(:back(reach))}</h3>
      if @changes.is_empty() { <p class="muted">"Nothing altered"</p> }
      for change in @changes key change.chance {
        <Standing change={change} on.leave={on.leave()}/>
      }
      if not @kept.is_empty() { <h4>"Refused"</h4> }
      for change in @kept key change { <Kept change={change} on.leave={on.leave()}/> }
    </div>
    <div class="effect" class.rescued={@is_rescued}>
      <h3>{title_of(:front(reach))}</h3>
      <p>{headline(reach, @is_rescued)}</p>
    </div>
  </div>
}

view Standing(change: Change, on.leave) {
  live trail = trails(play.plan).first_where(it => it.secret.chance == change.chance)
  live dependents = dependents_of(play.game.timeline, change.chance)

  <div id="standing-{change.chance.name}" class="standing">
    <p>{change.describe()}</p>
    match @dependents {
      :today_itself(features) => {
        <Note tone="keeps" title="Keeps today the same" lines={facts_of(features)}/>
      }
      :rescues(reaches) => {
        <Note
          tone="needed"
          title="Needed for"
          lines={reaches.map(reach => Text(headline(reach, true)))}
        />
      }
      :nothing => <Note tone="idle" title="Nothing rests on it yet"/>
    }
    if @trail is some(trail) { <TrailToggle trail={trail}/> }
    <CrossOut change={change} on.leave={on.leave()}/>
  </div>
}

view Kept(change: Change, on.leave) {
  live broken = play.game.timeline.broken_by(change)

  <div class="kept">
    <p>{change.describe()}</p>
    if @broken.is_empty() {
      <div class="row">
        <Note tone="free" title="Would work now"/><TryIt change={change} on.leave={on.leave()}/>
      </div>
    } else {
      <Note tone="blocked" title="Would break" lines={facts_of(@broken)}/>
    }
  </div>
}

view Note(tone: Literal, title: Str, lines: [Text] = []) {
  <div class="note {tone}">
    <b>{title}</b>
    if not lines.is_empty() {
      <ul>
        for line in lines { <li>{line}</li> }
      </ul>
    }
  </div>
}
