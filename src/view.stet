// The layout of the screen. From the top, it has:
// - the heading, which is the title and the verdict
// - the body, which is the map beside the offers and the queue, or the timeline, or both
// - the text, which is the account of the last step, the probe's line and the footer.
//
// The text takes the rows that it needs, up to a limit, and the body has the rest.
import extra/term_ui as ui
import ./app { App }
import ./dialogs
import ./keys
import ./look { span }
import ./map
import ./panels
import ./slots
import ./status
import ./story
import ./timeline
import ./wrapping { Passage }

// The screen is laid out for this height or more.
const usual_screen_rows = 24
const heading_rows = 2

// Each part of the text has this many rows until it wraps.
const narration_rows = 3
const probe_rows = 1
const footer_rows = 1

// The body's height on the usual screen, which is 17 while none of the text wraps.
const usual_body_rows = usual_screen_rows - heading_rows - narration_rows - probe_rows - footer_rows

// Text that wraps can squeeze the body down to 14 rows, which still hold a map of a dozen networks.
const min_body_rows = slots.min_rows + panels.border_size

// On a screen that's too short for both, the text keeps the limit that it has on the usual one.
const usual_text_limit = usual_screen_rows - heading_rows - min_body_rows

const max_side_width = 52

const common_keys = [
  ("space", "step"),
  ("b", "back"),
  ("enter", "run"),
  ("←→", "select"),
  ("v", "timeline"),
  ("e", "examples"),
  ("?", "keys"),
  ("q", "quit"),
]

// This runs again after every key or timer, so it changes the state only inside a handler.
pub fn show(edit app: App) {
  keys.handle(edit app)
  status.title_line(app)
  ui.styled_text(status.verdict_line(app), wraps: false)
  ui.with_size((columns, rows) => {
    ui.with_size((_, body_rows) => body(edit app, columns, body_rows))
    text_below(app, columns, max(rows - min_body_rows, usual_text_limit))
  })

  dialogs.show(edit app)
}

// Shares up to `room` rows among the parts of the text. The probe chooses first, since it keeps all
// of its hops, then a notice, and then the account of the step. Each leaves the rest their least.
fn text_below(app: App, columns: Size, room: Int) {
  probe = status.probe_line(app, columns, room - narration_rows - footer_rows)
  spare = room - wrapping.rows_for(probe, columns)
  notice_rows = wrapping.rows_for([span(app.notice)], columns)
  footer_room = max(min(notice_rows, spare - narration_rows), footer_rows)

  narration(app, columns, spare - footer_room)
  ui.styled_text(probe)
  ui.column(height: :at_most(footer_room), () => footer(app))
}

fn footer(app: App) {
  if not app.notice.is_empty() { return ui.text(app.notice, style: look.alarm) }
  ui.styled_text(look.hints(common_keys), wraps: false)
}

// A tall screen has the timeline below the map, if that leaves the map its usual height.
fn body(edit app: App, columns: Size, rows: Size) {
  if app.shows_timeline { return timeline.show(edit app, columns, :fill) }
  timeline_rows = app.scenario().networks.size + timeline.extra_rows
  if rows < usual_body_rows + timeline_rows { return map_and_offers(edit app, columns, rows) }
  map_and_offers(edit app, columns, rows - timeline_rows)
  timeline.show(edit app, columns, :fixed(timeline_rows))
}

fn map_and_offers(edit app: App, columns: Size, rows: Size) {
  ui.row(height: :fill, () => {
    ui.panel("Map", width: :fill, () => ui.canvas((edit frame) => map.draw(edit frame, app)))
    panels.show(edit app, min(columns / 2, max_side_width), rows)
  })
}

// This keeps its height from step to step, so that the panels above it stay still.
fn narration(app: App, columns: Size, room: Int) {
  var lines = story.latest(app.rehearsal)
  if lines.is_empty() {
    ui.column(height: :fixed(narration_rows), () => ui.text(app.scenario().note))
    return
  }

  lines.grow_to(narration_rows, " ")
  Passage.new(lines.map(line => span(line)), columns, room).show()
}
