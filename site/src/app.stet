import widgets/toasts
import ./views/controls { Controls, Ruler }
import ./views/leaf { Leaf }
import ./views/stage { Stage }
import ./play
import ./views/refusal { RefusalDialog }

view Page() {
  <div class="page dark">
    <header><h1>"Higher on the Swing"</h1></header>
    <main>
      <div class="playground"><Stage/><Ruler/><Controls/></div>
      <Leaf/>
    </main>
    if play.refusal is some(refusal) { <RefusalDialog refusal={refusal}/> }
    <toasts.ToastList/>
  </div>
}
