// "Your record": what all of the finished shifts show together.
import fields
import icons { Icon }
import extra/data_table { column }
import ./chart { Chart }
import ./game
import ./progress
import ./questions
import ./report { Findings, Gauge }
import ./rules/passage { Gap, Pace }
import ./rules/summary { Summary, across_shifts }
import ./shift_list { ShiftList }

pub view History() {
  <div class="history">
    <section class="panel">
      <header>
        <h2 tabindex="-1" autofocus>"Your record"</h2>
        <button on.click={leave()}><Icon name={icons.arrow_left}/>"Back"</button>
      </header>
      <Findings/>
      <p class="aside muted">
        "Each pair is two trains from one shift, at the same speed or at the same gap. Their loads differ, and you may have seen one in close-up. A point is one percent of a load’s length. Even a clear finding can be chance, so see if it lasts."
      </p>
      <Erase/>
    </section>
    <Averages/>
    <Chart shifts={progress.record.shifts}/>
    <ShiftList shifts={progress.record.shifts}/>
  </div>
}

fn leave() {
  shift_list.reset()
  game.leave_record()
}

view Erase() {
  <div class="erase">
    if questions.refusal is some(reason) {
      <p class="unsaved" role="alert">{refusal_words(reason)}</p>
    }
    <button class="ghost small" on.click={questions.erase_record()}>
      <Icon name={icons.eraser}/>"Erase my record"
    </button>
  </div>
}

table refusal_words(refusal: questions.Refusal) -> Str {
  :has_grown => "Nothing was erased, because another tab finished a shift while you were being asked."
  :not_saved => "Nothing was erased, because this browser wouldn’t save the change."
}

data GapRow { gap: Text }
GapRow is fields.Fields

const gap_columns = [column("gap", "Gap", sortable: false)]
  + Pace.all.map(pace => column(pace.name, pace.label, has_data: false))

view Averages() {
  live table =
    data_table.table(Gap.all.map(gap => GapRow { gap: gap.name }), row => row.gap, gap_columns)

  <section class="averages">
    <h2>"By gap and speed"</h2>
    <data_table.Table table={@table} label="By gap and speed" cards={false}>
      view cell(row, field) {
        gap = Gap.from_name(row.gap) else return
        if Pace.from_name(field) is some(pace) {
          <Average summary={across_shifts(progress.record, gap, pace)}/>
        } else {
          {gap.label}
        }
      }
    </data_table.Table>
    <p class="aside muted">"Your average length and mark for shape. Slowed trains are left out."</p>
  </section>
}

view Average(summary: Summary?) {
  <div class="average">
    if summary is some(group) {
      <b>"{group.percent_of_length}%"</b>
      <Gauge percent={group.percent_of_length}/>
      <p>
        <span>{group.trains.with_noun("train")}</span>" "
        <span>"shape {group.shape}"</span>" "
        <span>"{group.in_order} in order"</span>
      </p>
    } else {
      <b class="muted">"—"</b>
    }
  </div>
}
