// The layout of the screen.
import extra/term_ui as ui
import extra/tui { Run, Style }
import ./app { App }
import ./dialogs
import ./keys
import ./look { accent, badge, span, strong }
import ./map
import ./panels
import ./short_names
import ./slots
import ./story
import ./timeline
import ./wrapping

const max_side_width = 52
const min_map_rows = 17
const narration_rows = 3

// The map keeps this many rows with its border, and so does the timeline when it takes its place.
const min_panel_rows = slots.min_rows + 2

// A screen of 80 by 24 has this many rows below a map of a dozen rows. The probe's line can have
// four of them, which is enough for a dozen names of this width.
const min_text_rows = 8
const probe_name_width = 15

const common_keys = [
  ("space", "step"),
  ("b", "back"),
  ("enter", "run"),
  ("←→", "select"),
  ("v", "timeline"),
  ("e", "examples"),
  ("?", "keys"),
  ("q", "quit"),
]

// This runs again after every key or timer, so it changes the state only inside a handler.
pub fn show(edit app: App) {
  keys.handle(edit app)
  title_line(app)
  ui.styled_text(verdict_line(app), wraps: false)
  ui.with_size((columns, rows) => {
    ui.with_size((_, body_rows) => body(edit app, columns, body_rows))
    text_below(app, columns, max(rows - min_panel_rows, min_text_rows))
  })

  dialogs.show(edit app)
}

// Long names and paths wrap, but only as far as there's room. The probe keeps all of its hops.
fn text_below(app: App, columns: Size, room: Int) {
  probe = fitted_probe_line(app, columns, room - narration_rows - 1)
  spare = room - wrapping.rows_for(probe, columns)
  notice_rows = wrapping.rows_for([span(app.notice)], columns)
  footer_rows = max(min(notice_rows, spare - narration_rows), 1)

  narration(app, columns, spare - footer_rows)
  ui.styled_text(probe)
  ui.column(height: :at_most(footer_rows), () => footer(app))
}

fn footer(app: App) {
  if not app.notice.is_empty() { return ui.text(app.notice, style: look.alarm) }
  ui.styled_text(look.hints(common_keys), wraps: false)
}

// A tall screen has room for the timeline below the map.
fn body(edit app: App, columns: Size, rows: Size) {
  if app.shows_timeline { return timeline.show(edit app, columns, :fill) }
  timeline_rows = app.scenario().networks.size + timeline.extra_rows
  if rows < min_map_rows + timeline_rows { return map_and_offers(edit app, columns, rows) }
  map_and_offers(edit app, columns, rows - timeline_rows)
  timeline.show(edit app, columns, :fixed(timeline_rows))
}

fn map_and_offers(edit app: App, columns: Size, rows: Size) {
  ui.row(height: :fill, () => {
    ui.panel("Map", width: :fill, () => ui.canvas((edit frame) => map.draw(edit frame, app)))
    side_width = min(columns / 2, max_side_width)
    ui.column(width: :fixed(side_width), () => {
      panels.offers(edit app, max(side_width - 2, 0), max(rows - 6, 1))
      panels.queue(app)
    })
  })
}

fn title_line(app: App) {
  ui.row(gap: 2, () => {
    ui.label(app.scenario().title, style: strong, width: :fill)
    if app.rules_title() is some(title) {
      ui.label(title, style: accent, width: :fixed(tui.display_width(title)))
    }

    if app.rehearsal.next_planned() is some(change) {
      plan = story.change_text(app.scenario(), change)
      ui.styled_text([span("n", accent), span(" next: {plan}")], wraps: false)
    }
  })
}

fn verdict_line(app: App) -> List<Run> {
  run = app.rehearsal.act.run
  (word, style, detail): (Str, Style, Text) = match run.verdict {
    :running => (if app.is_playing { "PLAYING" } else { "RUNNING" }, accent, "")
    :settled => ("SETTLED", Style { color: :green }, "No message is left.")
    :repeating(step) => (
      "REPEATING",
      Style { color: :magenta },
      "The entire state is as it was {(run.steps() - step).with_commas()} steps ago.",
    )
    :undecided => (
      "UNDECIDED",
      Style { color: :yellow },
      "No repeat in {run.steps().with_commas()} steps. Enter tries more.",
    )
  }

  [badge(word, style), span(" Step {app.rehearsal.steps().with_commas()}. ", strong), span(detail)]
}

// This keeps its height from step to step, so that the panels above it stay still.
fn narration(app: App, columns: Size, room: Int) {
  var lines = story.latest(app.rehearsal)
  if lines.is_empty() {
    ui.column(height: :fixed(narration_rows), () => ui.text(app.scenario().note))
    return
  }

  lines.grow_to(narration_rows, " ")
  heights = wrapping.share(lines.map(line => wrapping.rows_for([span(line)], columns)), room)
  for at, line in lines {
    ui.column(height: :at_most(heights[at]), () => ui.text(line))
  }
}

fn fitted_probe_line(app: App, columns: Size, room: Int) -> List<Run> {
  names = app.scenario().networks.map(each => each.name[..])
  whole = probe_line(app, names)
  if wrapping.rows_for(whole, columns) <= room { return whole }
  short = short_names.fit(names, names.map(_ => probe_name_width)) else panic("a number fits")
  probe_line(app, short.map(name => name[..]))
}

fn probe_line(app: App, names: [Str]) -> List<Run> {
  fate = app.rehearsal.fate(app.probe)
  style = look.fate_style(fate)
  hops = app.rehearsal.traces[app.probe].hops.map(hop => names[hop]).join(" → ")
  remark: Text = match fate {
    :loops => " → …"
    :dropped => ", which has no route"
    :arrives | :detour => ""
  }

  [span("Probe ", strong), badge(look.fate_word(fate), style), span(" {hops}{remark}", style)]
}
