// How one drawing did, for length, for shape and for order.
import ./game
import ./rules/load { Load, Part, part_count, shape_of }
import ./rules/marks { Marks }
import ./rules/order { pair_count }
import ./rules/outline { meters }
import ./rules/shape { span }
import ./rules/shift { Entry }

pub view Verdict(entry: Entry) {
  marks = entry.marks

  <Mark title="Length" score={marks.length} out_of={100}>
    <p>"{length_words(entry)}"</p>
  </Mark>
  <Mark title="Shape" score={marks.shape} out_of={100}>
    <p>"{shape_words(marks.shape)}"</p>
    <label class="switch">
      <input
        type="checkbox"
        role="switch"
        checked={game.is_fitted}
        on.change={game.set_fitted(checked)}
      />
      "Stretch mine to fit"
    </label>
  </Mark>
  <Mark title="Order" score={marks.pairs_in_order()} out_of={pair_count}>
    <p>"{order_words(marks)}"</p>
    <Parts title="Real" load={entry.load} order={[0, 1, 2, 3]}/>
    if marks.order is some(order) {
      <Parts title="Yours" load={entry.load} order={order}/>
      <p class="aside">"“Yours” is the nearest match, judged mostly by height."</p>
    }
  </Mark>
}

view Mark(title: Str, score: Int, out_of: Int, children: view()) {
  <section class="mark" aria-label={title}>
    <h3>{title}</h3>
    <p class="score"><b>"{score}"</b>" / {out_of}"</p>
    <div class="meter"><div style.width="{100 * score / out_of}%"></div></div>
    children()
  </section>
}

view Parts(title: Str, load: Load, order: List<Size>) {
  <div class="parts">
    <span>{title}</span>
    <ol aria-label={title}>
      for place, index in order key place {
        part = load.parts[index]
        <li class.misplaced={index != order.sorted()[place]}>
          <svg viewBox="0 -260 {span} 230" preserveAspectRatio="none" aria-hidden="true">
            <polygon points="0,0 {skyline_of(part)} {span},0"/>
          </svg>
          {part.prop.label}
        </li>
      }
    </ol>
  </div>
}

fn skyline_of(part: Part) -> Text {
  shape_of([part]).points.map(point => "{point.along},{-point.height}").join(" ")
}

fn length_words(entry: Entry) -> Text {
  (real, drawn) = (entry.load.length, entry.drawing.length)
  percent = entry.marks.percent_of_length
  if drawn == real { return "Exactly right, at {meters(real)}." }
  if percent == 100 { return "Just {(drawn - real).abs()} cm out." }
  "You {if drawn < real { "squeezed" } else { "stretched" }} it to {percent}% of its length."
}

table shape_words(score: Int) -> Str {
  90..=100 => "Length aside, that’s the very thing."
  70..=89  => "Length aside, it’s a good likeness."
  35..=69  => "Length aside, there’s a resemblance."
  1..=34   => "Length aside, it’s a distant cousin."
  else     => "Length aside, it’s no nearer than chance."
}

fn order_words(marks: Marks) -> Text {
  found = marks.order else return "The load’s parts can’t be made out in your drawing."
  pairs = marks.pairs_in_order().with_noun("pair")
  if found.size < part_count {
    return "Only {found.size} parts can be made out, with {pairs} the right way round."
  }

  match marks.pairs_in_order() {
    order.pair_count => "Every part is in its place."
    0 => "You drew it back to front."
    else => "{pairs} of parts the right way round."
  }
}
