// Types into the view in tests. A Session runs it with no terminal.
import extra/term_ui as ui
import ./app { App }
import ./scenario
import ./view

pub const right = "\x1b[C"
pub const up = "\x1b[A"
pub const down = "\x1b[B"
pub const left = "\x1b[D"
pub const page_up = "\x1b[5~"
pub const page_down = "\x1b[6~"

pub data Screen { app: App, session: ui.Session }

pub fn open(text: Str, size: (Int, Int) = (80, 24)) -> Screen {
  Screen { app: App.new(scenario.parse(text)), session: ui.Session.new(size) }
}

// Returns the text on the screen after these keys are typed.
pub fn Screen.press(edit self, keys: Str) -> Text {
  @session.send_keys(keys)
  @session.render((edit provider) => with ui.View = edit provider { view.show(edit @app) }).text()
}

pub fn screen_after(text: Str, keys: Str) -> Text {
  var screen = open(text)
  screen.press(keys)
}

// Whether a name has a label's parts in their order, with anything at all in place of each "…".
pub fn reads_as(label: Str, name: Str) -> Bool {
  (start, some(rest)) = label.cut_text("…") else return label == name
  after = name.strip_prefix(start) else return false
  chars = after.char_list()
  List
    .filled_by(chars.size + 1, at => at)
    .any(at => { reads_as(rest, chars[at..].map(c => "{c}").join("")) })
}
