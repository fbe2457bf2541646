// The page: a stage, the panel beside it, and the logbook below.
import widgets/dialog
import widgets/shortcuts
import ./archive
import ./easel
import ./game
import ./history { History }
import ./logbook { Logbook }
import ./panel { Panel }
import ./progress
import ./rules/shift { Direction, Shift, train_count }
import ./sound
import ./stage { Stage }

// A new shift takes the old one's place, so it's made only if no drawing is lost or the player
// agrees.
claim before Shift.new(_, _) {
  progress.has_drawings_to_lose returned false or dialog.confirm returned true
}

claim before archive.erase() { dialog.confirm returned true }

view Page() {
  var listener = shortcuts.Listener()

  <main
    id="top"
    class="night"
    on.keydown={
      if not game.is_drawing { return }
      if @listener.press(event, easel.commands()) is some(change) { easel.apply(change) }
    }
  >
    <header>
      <h1>"Train Through a Crack"</h1>
      <Timetable direction={game.shown_direction} done={game.shown_entries.size}/>
      <sound.Switch/>
    </header>
    if game.screen is :record {
      <History/>
    } else {
      <Stage/>
      <Panel/>
      if not game.shown_entries.is_empty() { <Logbook entries={game.shown_entries}/> }
    }
    <About/>
    <dialog.ConfirmDialog/>
  </main>
}

view Timetable(direction: Direction, done: Size) {
  <ol class="timetable" role="img" aria-label="{done} of {train_count} trains done">
    for slot in 0..train_count {
      <li class.done={slot < done} style.width="{2 + direction.gap_of(slot).columns / 4}px"></li>
    }
  </ol>
}

view About() {
  <footer class="about">
    <section>
      <h2>"A shape made of time"</h2>
      <p>
        "Only a slice of a passing load is ever on the screen. Your mind joins the slices into one object, which is called anorthoscopic perception. Zöllner described it in 1862."
      </p>
    </section>
    <section>
      <h2>"Why it shrinks"</h2>
      <p>
        "To turn seconds into meters, you have to judge the speed. Things that pass a slit quickly tend to look squeezed, so check the wheels before you trust your eyes."
      </p>
    </section>
    <section>
      <h2>"Three separate marks"</h2>
      <p>
        "Length loses two points for each percent it’s out. Shape is marked after your outline is stretched to fit. Order counts the pairs of parts that are the right way round."
      </p>
    </section>
  </footer>
}
