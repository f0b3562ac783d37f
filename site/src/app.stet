import icons { Icon }
import widgets/dialog
import widgets/toasts
import ./chimes
import ./rules/calendar { Reach }
import ./state/notices
import ./state/play
import ./state/reading
import ./state/saves
import ./views/controls { Controls, Ruler, press_key }
import ./views/leaf { Leaf }
import ./views/notebook { Notebook }
import ./views/refusal { RefusalDialog }
import ./views/secrets { SecretsSwitch }
import ./views/stage { Stage }

// Whichever handler starts the game over, it has to get her yes first.
claim before saves.start_over() { dialog.confirm returned true }

// Nothing else can write over the saved game.
claim never uses Storage.set except [saves.write, saves.start_over, chimes.toggle]

view Page() {
  var shows_notebook = false

  // The notebook says what the swing would answer, and that goes by the latest save.
  fn open_notebook() {
    _ = saves.resume_if_behind()
    @shows_notebook = true
  }

  <div class="page dark" on.keydown={press_key(event)}>
    <header>
      <h1>"Higher on the Swing"</h1>
      <p class="score">"{play.rescued.size} of {Reach.all.size} put right"</p>
      <SecretsSwitch class="secrets-switch"/>
      <button class="ghost" on.click={open_notebook()}>
        <Icon name={icons.notebook_pen}/>"Notebook"
      </button>
      <button
        class="ghost icon"
        aria-label="Sound"
        aria-pressed={chimes.is_on}
        on.click={chimes.toggle()}
      >
        <Icon name={if chimes.is_on { icons.volume_2 } else { icons.volume_x }}/>
      </button>
    </header>
    <main>
      <div class="playground"><Stage/><Ruler/><Controls/></div>
      <Leaf/>
    </main>
    if reading.refusal is some(refusal) { <RefusalDialog refusal={refusal}/> }
    if @shows_notebook { <Notebook on.close={@shows_notebook = false}/> }
    <dialog.ConfirmDialog/>
    <toasts.ToastList class.lost-change={notices.is_telling_of_loss}/>
  </div>
}
