// Draws the rack as the attendant sees it: a shelf for each color, and a bobbin for each column.
// Every color has a glyph of its own too, so the map can be read without colors.
import extra/tui { Frame, Run, Style }
import ./app { App }
import ./job { Color }

pub table Band | glyph: Str | color: tui.Color | meaning: Str {
  flagged      | "!"        | :numbered(201)   | "flagged"
  minutes      | "█"        | :numbered(196)   | "<5m"
  quarter_hour | "▓"        | :numbered(208)   | "<15m"
  hour         | "▒"        | :numbered(220)   | "<1h"
  hours        | "░"        | :numbered(34)    | "later"
  lasts        | "·"        | :numbered(244)   | "lasts"
}

const next_round_glyph = "●"
const selected_glyph = "◆"

// The columns to the left of the bobbins, for each shelf's color and letter.
const label_width = 4

pub fn band_of(deadline: Int?) -> Band {
  match Duration.from_ms(deadline else return :lasts) {
    time if time < 5m => :minutes
    time if time < 15m => :quarter_hour
    time if time < 1h => :hour
    else => :hours
  }
}

pub fn Band.style(self) -> Style { Style { color: @color, reverse: self is :flagged } }

pub fn legend() -> List<Run> {
  var runs = List<Run>()
  for band in Band.all {
    runs.append([Run { text: band.glyph, style: band.style() }, Run { text: " {band.meaning}  " }])
  }

  runs + [Run { text: "{next_round_glyph} next round" }]
}

// The columns of the rack that fit on the screen, and how wide each is drawn.
data Viewport { first: Size, end: Size, cell_width: Size }

fn Viewport.new(state: App, screen_width: Size) -> Viewport {
  job = state.rack.job
  room = max(screen_width - label_width, 0)
  cell_width = if job.columns() * 2 <= room { 2 } else { 1 }
  (first, end) = visible_range(job.columns(), room / cell_width, job.column_of(state.selected))
  Viewport { first, end, cell_width }
}

fn Viewport.x_of(self, column: Size) -> Int { label_width + (column - @first) * @cell_width }

// Returns as many items as there's room for, with the selected one near their middle.
fn visible_range(count: Size, room: Size, selected: Size) -> (Size, Size) {
  first = (selected - room / 2).clamp(0, max(count - room, 0))
  (first, min(first + room, count))
}

// The top line numbers the columns, and the shelves take the rest.
pub fn draw(edit frame: Frame, state: App) {
  job = state.rack.job
  viewport = Viewport.new(state, frame.columns)
  draw_ruler(edit frame, viewport)

  flagged = Set.of(state.forecast.plan.flagged.map(due => due.bobbin))
  next_round = Set.of(state.next_bobbins())
  (top, bottom) =
    visible_range(job.colors.size, max(frame.rows - 1, 0), job.shelf_of(state.selected))
  for shelf in top..bottom {
    y = 1 + shelf - top
    frame.put(0, y, "■", Style { color: dye(job.colors[shelf]) })
    frame.put(2, y, job.colors[shelf].letter, Style { bold: true })
    for column in viewport.first..viewport.end {
      bobbin = job.bobbin_at(shelf, column)
      deadline = state.forecast.outlooks[bobbin].deadline
      band = if flagged.has(bobbin) { Band.flagged } else { band_of(deadline) }
      if bobbin == state.selected {
        frame.put(viewport.x_of(column), y, selected_glyph, Style { bold: true, reverse: true })
      } else {
        is_next = next_round.has(bobbin) and band is not :flagged
        glyph = if is_next { next_round_glyph } else { band.glyph }
        frame.put(viewport.x_of(column), y, glyph, band.style())
      }
    }
  }
}

fn draw_ruler(edit frame: Frame, viewport: Viewport) {
  for column in viewport.first..viewport.end {
    label = "{column + 1}"
    x = viewport.x_of(column)
    if (column == 0 or column % 10 == 9) and x + label.size <= frame.columns {
      frame.put(x, 0, label, Style { dim: true })
    }
  }
}

// Draws the coming rows of the pattern under their bobbins, two to a line, with the next on top.
pub fn draw_coming_rows(edit frame: Frame, state: App) {
  viewport = Viewport.new(state, frame.columns)
  for y in 0..frame.rows {
    for column in viewport.first..viewport.end {
      color = coming_dye(state, 2 * y, column) else return
      style = Style { color, background: coming_dye(state, 2 * y + 1, column) else :usual }
      frame.put(viewport.x_of(column), y, "▀".repeat(viewport.cell_width), style)
    }
  }
}

// Returns none past the end of the last carpet.
fn coming_dye(state: App, rows_ahead: Size, column: Size) -> tui.Color? {
  if state.rack.rows_to_go() is some(rows) and rows_ahead >= rows { return none }
  job = state.rack.job
  letter = job.queue.letters_at(state.rack.woven + rows_ahead)[column]
  dye(
    job.colors.first_where(color => color.letter[0] == letter)
      else panic("a job's letters are checked")
  )
}

fn dye(color: Color) -> tui.Color { :rgb(color.rgb.0, color.rgb.1, color.rgb.2) }
