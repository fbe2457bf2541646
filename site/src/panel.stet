// The panel beside the stage, which says what to do next.
import icons { Icon }
import ./archive
import ./close_up
import ./easel
import ./game
import ./progress
import ./questions
import ./report { Report }
import ./rules/passage { Pace, Plan }
import ./rules/shift { train_count }
import ./shared_shift
import ./verdict { Verdict }

pub view Panel() {
  <section class="panel">
    if shared_shift.is_only_in_tab {
      <p class="aside unsaved" role="alert">
        "This shift couldn’t be saved, so a reload may lose it."
      </p>
    }
    match game.screen {
      :welcome(_) => <Welcome/>
      :playing(round) => match round.phase {
        :waiting | :passing => <Watching
          plan={round.passage.plan}
          is_sent={round.phase == :passing}
        />
        :drawing => <Drawing/>
        :comparing => <Comparing/>
      }
      :report => {
        if progress.is_missing_from_record {
          <p class="aside unsaved" role="alert">"This shift couldn’t be saved in your record."</p>
        }
        <Report entries={progress.logbook} is_latest/>
        <Proceed takes_focus={false} on.proceed={questions.start_shift()}>
          "Work another shift"
        </Proceed>
        <ShowRecord/>
      }
      :left_behind => <LeftBehind/>
      :past(number) => {
        <header>
          <h3 tabindex="-1" autofocus>"Shift {number}"</h3>
          <ShowRecord/>
        </header>
        <Report entries={game.shown_entries} is_latest={number == progress.record.shifts.size}/>
      }
      :record => {}
    }
  </section>
}

view Welcome() {
  <h2>"Can you draw something you never saw whole?"</h2>
  <ol class="steps">
    <li>
      <b>"Watch"</b>
      " a wagon carry a strange load past the crack. You won’t see through the wall, as you can here."
    </li>
    <li><b>"Redraw"</b>" its shape and its length in chalk."</li>
    <li><b>"Slide the wall away"</b>" and see how much your mind squeezed it."</li>
  </ol>
  <p class="muted">
    "A shift is nine trains at changing speeds, and "
    if shared_shift.is_finished {
      "in the next the crack keeps {archive.kept.next_direction().trend}."
    } else {
      "the crack keeps {progress.direction.trend}."
    }
  </p>
  <WaysIn/>
  <ShowRecord/>
}

view ShowRecord() {
  if not progress.record.shifts.is_empty() {
    <button on.click={game.show_record()}><Icon name={icons.book_open}/>"Your record"</button>
  }
}

view LeftBehind() {
  <div role="alert"><h2>"The shift has moved on in another tab"</h2></div>
  <p class="muted">"All your tabs share one shift. You can carry on here, from where it is now."</p>
  <WaysIn/>
}

view WaysIn() {
  if shared_shift.current is not none {
    <Proceed on.proceed={game.carry_on()}>
      if shared_shift.is_finished {
        "See your report"
      } else {
        "Carry on with train {progress.logbook.size + 1}"
      }
    </Proceed>
    <button class="ghost" on.click={questions.start_shift()}>"Start a new shift"</button>
  } else {
    <Proceed on.proceed={questions.start_shift()}>"Start the shift"</Proceed>
  }
}

view Watching(plan: Plan, is_sent: Bool) {
  <h2>"Train {progress.logbook.size + 1} of {train_count}"</h2>
  <dl class="facts">
    <div><dt>"Gap"</dt><dd>"{plan.gap.label}, {plan.gap.columns} cm"</dd></div>
    <div><dt>"Speed"</dt><dd>{plan.pace.label}</dd></div>
  </dl>
  <p class="muted">
    "Keep your eyes on the crack, because the load goes by only once. The wheels will tell you which way it’s going, and how fast."
  </p>
  <p class="tip">{tip_for(plan.pace)}</p>
  if not is_sent {
    <div id="departure" class.with-switch={close_up.is_offered}>
      if close_up.is_offered { <close_up.Switch/> }
      <Proceed on.proceed={game.send_train()}>"Send the train"</Proceed>
    </div>
  } else {
    <p class="cue" role="status">"Here it comes…"</p>
  }
}

table tip_for(pace: Pace) -> Str {
  :slow   => "A load has four parts. Count them as they come, and notice which is the tallest."
  :fast   => "This one is over in a blink, but that doesn’t make it short."
  :rising => "This one gathers speed, so its tail goes by much faster than its nose."
}

view Drawing() {
  <h2>"Draw what went by"</h2>
  <ul class="hints">
    <li><b>"Drag the points"</b>" to give the outline the load’s shape."</li>
    <li><b>"Pull the ends"</b>" of the ruler to give it the load’s length."</li>
    <li><b>"Press the wall"</b>" to add a point, and double-click one to remove it."</li>
  </ul>
  <easel.Tools/>
  <div class="hand-in">
    <easel.Readout/>
    <Proceed takes_focus={false} on.proceed={game.uncover()}>"Slide the wall away"</Proceed>
  </div>
}

view Comparing() {
  if game.is_uncovered and game.uncovered is some(entry) {
    <Verdict entry={entry}/>
    if entry.was_slowed {
      <p class="aside muted">
        "Your screen fell behind, so this train was slowed to show all of it."
      </p>
    }
    <Proceed on.proceed={game.carry_on()}>
      if shared_shift.is_finished { "See your report" } else { "Next train" }
    </Proceed>
  } else {
    <p class="cue" role="status">"Up it goes…"</p>
  }
}

// Each step's button takes the focus from the last, so a key that's held mustn't press both.
view Proceed(children: view(), on.proceed, takes_focus: Bool = true) {
  <button
    class="primary proceed"
    autofocus={takes_focus}
    on.click={on.proceed()}
    on.keydown.enter={if event.repeat { event.prevent_default() }}
  >
    children()
  </button>
}
