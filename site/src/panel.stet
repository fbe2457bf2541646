// The panel beside the stage, which says what to do next.
import ./easel
import ./game
import ./rules/passage { Plan }
import ./rules/shift { train_count }
import ./verdict { Verdict }

pub view Panel() {
  <section class="panel">
    match game.round.phase {
      :waiting | :passing => <Watching plan={game.round.passage.plan}/>
      :drawing => <Drawing/>
      :comparing => <Comparing/>
    }
  </section>
}

view Watching(plan: Plan) {
  <h2>"Train {game.logbook.size + 1} of {train_count}"</h2>
  <dl class="facts">
    <div><dt>"Gap"</dt><dd>"{plan.gap.label}, {plan.gap.columns} cm"</dd></div>
    <div><dt>"Speed"</dt><dd>{plan.pace.label}</dd></div>
  </dl>
  <p class="muted">
    "Keep your eyes on the crack, because the load goes by only once. The wheels will tell you which way it’s going, and how fast."
  </p>
  if game.round.phase == :waiting {
    <Proceed on.proceed={game.send_train()}>"Send the train"</Proceed>
  } else {
    <p class="cue" role="status">"Here it comes…"</p>
  }
}

view Drawing() {
  <h2>"Draw what went by"</h2>
  <ul class="hints">
    <li><b>"Drag the points"</b>" to give the outline the load’s shape."</li>
    <li><b>"Pull the ends"</b>" of the ruler to give it the load’s length."</li>
    <li><b>"Press the wall"</b>" to add a point, and double-click one to remove it."</li>
  </ul>
  <easel.Tools/>
  <Proceed takes_focus={false} on.proceed={game.uncover()}>"Slide the wall away"</Proceed>
}

view Comparing() {
  if game.is_uncovered and game.logbook.last() is some(entry) {
    <Verdict entry={entry}/>
    <Proceed on.proceed={game.next_train()}>"Next train"</Proceed>
  } else {
    <p class="cue" role="status">"Up it goes…"</p>
  }
}

// Each step's button takes the focus from the last, so a key that's held mustn't press both.
view Proceed(children: view(), on.proceed, takes_focus: Bool = true) {
  <button
    class="primary proceed"
    autofocus={takes_focus}
    on.click={on.proceed()}
    on.keydown.enter={if event.repeat { event.prevent_default() }}
  >
    children()
  </button>
}
