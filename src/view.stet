// The layout of the screen.
import extra/term_ui as ui
import ./app { App }
import ./dialogs
import ./keys
import ./look { span }
import ./map
import ./panels
import ./slots
import ./status
import ./story
import ./timeline
import ./wrapping

const max_side_width = 52
const min_map_rows = 17
const narration_rows = 3

// The map keeps this many rows with its border, and so does the timeline when it takes its place.
const min_panel_rows = slots.min_rows + 2

// A screen of 80 by 24 has this many rows below a map of a dozen rows.
const min_text_rows = 8

const common_keys = [
  ("space", "step"),
  ("b", "back"),
  ("enter", "run"),
  ("←→", "select"),
  ("v", "timeline"),
  ("e", "examples"),
  ("?", "keys"),
  ("q", "quit"),
]

// This runs again after every key or timer, so it changes the state only inside a handler.
pub fn show(edit app: App) {
  keys.handle(edit app)
  status.title_line(app)
  ui.styled_text(status.verdict_line(app), wraps: false)
  ui.with_size((columns, rows) => {
    ui.with_size((_, body_rows) => body(edit app, columns, body_rows))
    text_below(app, columns, max(rows - min_panel_rows, min_text_rows))
  })

  dialogs.show(edit app)
}

// Long names and paths wrap, but only as far as there's room. The probe keeps all of its hops.
fn text_below(app: App, columns: Size, room: Int) {
  probe = status.fitted_probe_line(app, columns, room - narration_rows - 1)
  spare = room - wrapping.rows_for(probe, columns)
  notice_rows = wrapping.rows_for([span(app.notice)], columns)
  footer_rows = max(min(notice_rows, spare - narration_rows), 1)

  narration(app, columns, spare - footer_rows)
  ui.styled_text(probe)
  ui.column(height: :at_most(footer_rows), () => footer(app))
}

fn footer(app: App) {
  if not app.notice.is_empty() { return ui.text(app.notice, style: look.alarm) }
  ui.styled_text(look.hints(common_keys), wraps: false)
}

// A tall screen has room for the timeline below the map.
fn body(edit app: App, columns: Size, rows: Size) {
  if app.shows_timeline { return timeline.show(edit app, columns, :fill) }
  timeline_rows = app.scenario().networks.size + timeline.extra_rows
  if rows < min_map_rows + timeline_rows { return map_and_offers(edit app, columns, rows) }
  map_and_offers(edit app, columns, rows - timeline_rows)
  timeline.show(edit app, columns, :fixed(timeline_rows))
}

fn map_and_offers(edit app: App, columns: Size, rows: Size) {
  ui.row(height: :fill, () => {
    ui.panel("Map", width: :fill, () => ui.canvas((edit frame) => map.draw(edit frame, app)))
    side_width = min(columns / 2, max_side_width)
    ui.column(width: :fixed(side_width), () => {
      panels.offers(edit app, max(side_width - 2, 0), max(rows - 6, 1))
      panels.queue(app)
    })
  })
}

// This keeps its height from step to step, so that the panels above it stay still.
fn narration(app: App, columns: Size, room: Int) {
  var lines = story.latest(app.rehearsal)
  if lines.is_empty() {
    ui.column(height: :fixed(narration_rows), () => ui.text(app.scenario().note))
    return
  }

  lines.grow_to(narration_rows, " ")
  heights = wrapping.share(lines.map(line => wrapping.rows_for([span(line)], columns)), room)
  for at, line in lines {
    ui.column(height: :at_most(heights[at]), () => ui.text(line))
  }
}
