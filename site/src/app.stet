import ./panel { Log, Scores, Trace }
import ./stage { Stage }

view Page() {
  <div class="page dark">
    <header><h1>"Fishing for Bicycles"</h1></header>
    <main>
      <Scores/>
      <Stage/>
      <Trace/>
      <Log/>
    </main>
  </div>
}
