// The list of keys, the menu of examples, and the frame around the survey.
import extra/term_ui as ui
import ./app { App }
import ./examples
import ./look { accent, faint, span }
import ./survey_view

const keys = [
  ("space", "deliver the next message"),
  ("enter", "run to a verdict"),
  ("c", "continue until the probe's path changes"),
  ("a", "play or pause"),
  ("b", "go back one step or change"),
  ("r w", "restart, or restart under the other rules"),
  ("x", "put the other rules into effect, without a restart"),
  ("n", "make the scenario's next planned change"),
  ("← →", "select a network"),
  ("t", "trace from it with the probe"),
  ("↑ ↓", "select one of its neighbors"),
  ("f", "fail or restore the link to that neighbor"),
  ("p", "prefer that neighbor to all others, or stop"),
  ("h", "hurry that neighbor's next message to the front"),
  ("pgup pgdn", "scroll the queue (Page Up, Page Down)"),
  ("v", "switch between the map and the timeline"),
  ("s", "survey every link failure, under each set of rules"),
  ("e", "open an example"),
  ("l", "load the file again, after you've edited it"),
  ("q", "quit"),
]

pub fn show(edit app: App) {
  dialog = app.dialog else return
  match dialog {
    :help => help(edit app)
    :examples(selected) => menu(edit app, selected)
    :survey(_) => survey(edit app)
  }
}

fn handle_closing(edit app: App, opening_key: Char) {
  if ui.is_pressed(:escape) or ui.is_pressed(:char(opening_key)) { app.dialog = none }
  if ui.is_pressed(:char('q')) { ui.quit() }
}

// A tall dialog covers the line that names the rules.
fn with_rules(app: App, title: Str) -> Text {
  if app.rules_title() is some(rules) { "{title} · {rules}" } else { title }
}

fn help(edit app: App) {
  ui.dialog("help", with_rules(app, "Keys (Esc closes)"), width: :fixed(64), () => {
    for (key, action) in keys {
      ui.styled_text([span(key.pad_end(10), accent), span(action)])
    }

    ui.text(
      "On the map, providers are above their customers. Solid lines carry traffic, • is a waiting message and × a failed link.",
      style: faint,
    )
    handle_closing(edit app, '?')
  })
}

fn menu(edit app: App, selected: Size) {
  choices = examples.all()
  ui.dialog("examples", "Examples (Enter opens, Esc closes)", width: :fixed(64), gap: 1, () => {
    chosen =
      ui.list("titles", choices.size, selected, height: :fit, at => ui.label(choices[at].title))
    app.dialog = :examples(chosen)
    ui.column(height: :fixed(3), () => ui.text(choices[chosen].note, style: faint))
    if ui.is_pressed(:enter) { app.open(choices[chosen], :today) }
    handle_closing(edit app, 'e')
  })
}

fn survey(edit app: App) {
  title = with_rules(app, "Survey of link failures")
  ui.dialog("survey", title, width: :fill, height: :fill, () => {
    if edit app.dialog is some(:survey(page)) {
      survey_view.show(edit page, app.rehearsal.scenario.value, app.names.value)
    }

    if ui.is_pressed(:enter) { app.rehearse_selected() }
    handle_closing(edit app, 's')
  })
}
