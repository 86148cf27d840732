import ./scoreboard { Scores, Status }
import ./stage { Stage }

view Page() {
  <main class="dark">
    <header>
      <h1>"Lighter " <em>"by"</em> " Comparison"</h1>
      <p>"Every piece is the same gray. The one that looks lighter wins."</p>
    </header>
    <Stage/>
    <aside>
      <Scores/>
      <Status/>
    </aside>
  </main>
}
