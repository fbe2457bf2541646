// The end of a shift: how much the player squeezed the loads, at each gap and each speed.
import ./progress
import ./rules/findings { Contrast, Finding }
import ./rules/passage { Gap, Pace }
import ./rules/shift { Entry }
import ./rules/summary { Summary, at_pace, through_gap }

pub view Report(entries: List<Entry>, is_latest: Bool) {
  whole = Summary.of(entries) else return

  <h2>{headline(whole.percent_of_length)}</h2>
  <dl class="facts totals">
    <div><dt>"Length"</dt><dd>"{whole.length} / 100"</dd></div>
    <div><dt>"Shape"</dt><dd>"{whole.shape} / 100"</dd></div>
    <div><dt>"In order"</dt><dd>"{whole.in_order} of {whole.trains}"</dd></div>
  </dl>
  <section class="squeezes" aria-label="By gap">
    for gap in Gap.all {
      <Squeeze title={gap.label} summary={through_gap(entries, gap)}/>
    }
  </section>
  <section class="squeezes" aria-label="By speed">
    for pace in Pace.all {
      <Squeeze title={pace.label} summary={at_pace(entries, pace)}/>
    }
  </section>
  if is_latest { <Findings/> }
}

pub view Findings() {
  <section class="findings" aria-label="Findings">
    <h3>"From your record of {progress.record.shifts.size.with_noun("shift")}"</h3>
    for contrast in Contrast.all { <p>{Finding.of(progress.record, contrast).words()}</p> }
  </section>
}

view Squeeze(title: Str, summary: Summary?) {
  group = summary else return

  <div class="squeeze">
    <span>
      {title}
      <small>"{group.in_order} of {group.trains} in order"</small>
      if group.slowed > 0 {
        <small class="slowed">
          "{group.slowed} {if group.slowed == 1 { "was" } else { "were" }} slowed"
        </small>
      }
    </span>
    <Gauge percent={group.percent_of_length}/>
    <b>"{group.percent_of_length}%"</b>
  </div>
}

// The gauge is the real length, and the drawn length is laid over it.
pub view Gauge(percent: Int) {
  <div class="gauge"><div style.width="{percent}%"></div></div>
}

table headline(percent: Int) -> Text {
  96..=104 => "You kept the loads at {percent}% of their length"
  0..=95   => "You squeezed the loads to {percent}% of their length"
  else     => "You stretched the loads to {percent}% of their length"
}

expect headline(95).contains("squeezed") and headline(96).contains("kept")
expect headline(104).contains("kept") and headline(105).contains("stretched")
