import ./play
import ./views/controls { Controls, Ruler }
import ./views/stage { Stage }
import ./views/words { title_of }

view Page() {
  <div class="page dark">
    <header><h1>"Higher on the Swing"</h1></header>
    <main>
      <div class="playground"><Stage/><Ruler/><Controls/></div>
      <article class="leaf light" aria-busy={play.is_moving}>
        <h2>{title_of(play.goal)}</h2>
      </article>
    </main>
  </div>
}
