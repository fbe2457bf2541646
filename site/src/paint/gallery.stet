// All of a shift's loads with their drawings, in a row for each gap and a column for each pace.
import browser
import ../rules/layout { Extent, deck, height, middle }
import ../rules/passage { Gap, Pace }
import ../rules/shift { Entry }
import ./cargo { paint_load }
import ./chalk { chalk, paint_chalk_line }
import ./pen { Pen, box, isolated, label }
import ./wall { paint_bricks }

const left = 56.0
const top = 52.0
const cell_width = 298.0
const cell_height = 180.0
const margin = 12.0

// This leaves room in a cell for the longest drawing.
const shrink = 0.32

pub fn paint_gallery(pen: Pen, entries: [Entry]) {
  paint_bricks(pen, 0, height)
  for pace in Pace.all {
    label(pen, chalk, 22, pace.label, left + (F64(Int(pace)) + 0.48) * cell_width, 28.0)
  }

  for gap in Gap.all {
    isolated(pen, () => {
      pen.translate(30, top + (F64(Int(gap)) + 0.47) * cell_height)
      pen.rotate((-90.0).to_radians())
      label(pen, chalk, 22, gap.label, 0.0, 0.0)
    })
  }

  for entry in entries {
    isolated(pen, () => {
      pen.translate(
        left + F64(Int(entry.pace)) * cell_width,
        top + F64(Int(entry.gap)) * cell_height,
      )
      paint_cell(pen, entry)
    })
  }
}

fn paint_cell(pen: Pen, entry: Entry) {
  (card_width, card_height) = (cell_width - margin, cell_height - margin)
  floor = card_height - 40.0
  pen.begin_path()
  pen.round_rect(0, 0, card_width, card_height, 10)
  pen.clip()
  box(pen, "#ffcf7d", 0.0, 0.0, card_width, floor)
  box(pen, "#7c2a24", 0.0, floor, card_width, 40.0)
  label(
    pen,
    "#ffe9c4",
    17,
    "{entry.marks.percent_of_length}% as long · shape {entry.marks.shape}",
    card_width / 2.0,
    floor + 21.0,
  )

  pen.translate(card_width / 2.0, floor)
  pen.scale(shrink, shrink)
  pen.translate(-middle, -deck)
  paint_load(pen, entry.load, Extent.centered(entry.load.length))
  paint_chalk_line(pen, entry.drawing.shape, Extent.centered(entry.drawing.length), weight: 2.0)
}
