// Types into the view in tests. A Session runs it with no terminal.
import extra/term_ui as ui
import ./app { App }
import ./reader { TimelineRow, panel, words_of }
import ./scenario
import ./view

pub const right = "\x1b[C"
pub const up = "\x1b[A"
pub const down = "\x1b[B"
pub const left = "\x1b[D"
pub const page_up = "\x1b[5~"
pub const page_down = "\x1b[6~"

pub data Screen { app: App, session: ui.Session }

pub fn open(text: Str, size: (Int, Int) = (80, 24)) -> Screen {
  Screen { app: App.new(scenario.parse(text)), session: ui.Session.new(size) }
}

// Returns the text on the screen after these keys are typed.
pub fn Screen.press(edit self, keys: Str) -> Text {
  @session.send_keys(keys)
  @session.render((edit provider) => with ui.View = edit provider { view.show(edit @app) }).text()
}

pub fn screen_after(text: Str, keys: Str) -> Text {
  var screen = open(text)
  screen.press(keys)
}

// Switches from the map to the timeline and back, and returns every network's row.
pub fn Screen.read_timeline(edit self) -> List<TimelineRow> {
  rows = reader.timeline_rows(@press("v"))
  _ = @press("v")
  expect rows.size == @app.scenario().networks.size
  rows
}

// Pages through the queue, and returns what was in its panel, with each row counted once.
pub fn Screen.read_queue(edit self) -> Text {
  var rows = panel(@press(""), "Queue").map(row => words_of(row)), page = copy rows
  loop {
    next = panel(@press(page_down), "Queue").map(row => words_of(row))
    if next == page { return words_of(rows.join(" ")) }

    // A page may begin with the end of the one before it.
    overlap = List
        .filled_by(next.size, size => size)
        .last_where(size => page.last_items(size) == next.first_items(size))
      else 0
    rows.extend(next[overlap..])
    page = next
  }
}
