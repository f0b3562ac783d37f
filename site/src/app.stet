import ./views/controls { Controls, Ruler }
import ./views/leaf { Leaf }
import ./views/stage { Stage }

view Page() {
  <div class="page dark">
    <header><h1>"Higher on the Swing"</h1></header>
    <main>
      <div class="playground"><Stage/><Ruler/><Controls/></div>
      <Leaf/>
    </main>
  </div>
}
