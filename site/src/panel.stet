// The panel beside the stage, which says what to do next.
import ./easel
import ./game

pub view Panel() {
  <section class="panel">
    match game.round.phase {
      :waiting => <button class="primary" on.click={game.send_train()}>"Send the train"</button>
      :passing => <h2>"Watch the crack…"</h2>
      :drawing | :comparing => <Drawing/>
    }
  </section>
}

view Drawing() {
  <h2>"Draw what went by"</h2>
  <ul class="hints">
    <li><b>"Drag the points"</b>" to give the outline the load’s shape."</li>
    <li><b>"Pull the ends"</b>" of the ruler to give it the load’s length."</li>
    <li><b>"Press the wall"</b>" to add a point, and double-click one to remove it."</li>
  </ul>
  <easel.Tools/>
}
