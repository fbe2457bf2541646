// The end of a shift: how much the player squeezed the loads, and what made it worse.
import ./rules/findings {
  Effect, Summary, at_pace, effect_of, effect_of_gap, effect_of_pace, through_gap,
}
import ./rules/passage { Gap, Pace }
import ./rules/shift { Entry }

pub view Report(entries: List<Entry>) {
  whole = Summary.of(entries) else return

  <h2>{headline(whole.percent_of_length)}</h2>
  <dl class="facts totals">
    <div><dt>"Length"</dt><dd>"{whole.length} / 100"</dd></div>
    <div><dt>"Shape"</dt><dd>"{whole.shape} / 100"</dd></div>
    <div><dt>"In order"</dt><dd>"{whole.in_order} of {whole.trains}"</dd></div>
  </dl>
  <section class="finding" aria-label="By gap">
    <p>{gap_words(effect_of_gap(entries))}</p>
    for gap in Gap.all {
      <Squeeze title={gap.label} summary={through_gap(entries, gap)}/>
    }
  </section>
  <section class="finding" aria-label="By speed">
    <p>{pace_words(effect_of_pace(entries))}</p>
    for pace in Pace.all {
      <Squeeze title={pace.label} summary={at_pace(entries, pace)}/>
    }
  </section>
}

// The gauge is the real length, and the drawn length is laid over it.
view Squeeze(title: Str, summary: Summary?) {
  group = summary else return

  <div class="squeeze">
    <span>
      {title}
      <small>"{group.in_order} of {group.trains} in order"</small>
      if group.slowed > 0 {
        <small class="slowed">
          "{group.slowed} {if group.slowed == 1 { "was" } else { "were" }} slowed"
        </small>
      }
    </span>
    <div class="gauge"><div style.width="{group.percent_of_length}%"></div></div>
    <b>"{group.percent_of_length}%"</b>
  </div>
}

fn headline(percent: Int) -> Text {
  match effect_of(100, percent) {
    :shorter => "You squeezed the loads to {percent}% of their length"
    :longer => "You stretched the loads to {percent}% of their length"
    :alike => "You kept the loads at {percent}% of their length"
  }
}

table gap_words(effect: Effect) -> Str {
  :shorter => "The hairline gap made loads look shorter."
  :longer  => "The hairline gap made loads look longer."
  :alike   => "Wide or hairline, loads looked as long."
}

table pace_words(effect: Effect?) -> Str {
  some(:shorter) => "Fast loads looked shorter than slow ones."
  some(:longer)  => "Fast loads looked longer than slow ones."
  some(:alike)   => "Fast or slow, loads looked as long."
  none           => "Your screen slowed some trains, so fast and slow can’t be compared."
}
