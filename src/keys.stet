// What each key does on the main screen. The lists and dialogs take their own keys, and main.stet
// takes `l`, since that reads a file.
import extra/term_ui as ui
import ./app { App }

const play_interval = 400ms

pub fn handle(edit app: App) {
  // A notice lasts until the next key, which then does its usual job.
  ui.intercept_keys(_ => {
    app.dismiss_notice()
    false
  })

  if is_typed(' ') {
    app.is_playing = false
    app.step()
  }

  if is_typed('b') or ui.is_pressed(:backspace) { app.undo() }
  if ui.is_pressed(:enter) { app.run_to_verdict() }
  if is_typed('c') { app.run_until_probe_changes() }
  if is_typed('a') {
    app.is_playing = not app.is_playing and app.rehearsal.can_step()
  }

  if app.is_playing and app.dialog is none and ui.every("play", play_interval) { app.play_step() }
  if is_typed('r') { app.restart(app.rehearsal.act.rules) }
  if is_typed('w') { app.restart_under_other_rules() }
  if is_typed('x') { app.switch_rules() }
  if ui.is_pressed(:left) { app.select_by(-1) }
  if ui.is_pressed(:right) { app.select_by(1) }
  if is_typed('t') { app.probe = app.selected }
  if is_typed('n') { app.apply_planned() }
  if is_typed('v') { app.shows_timeline = not app.shows_timeline }
  if is_typed('f') and can_see_link(edit app) { app.toggle_link() }
  if is_typed('p') and can_see_link(edit app) { app.toggle_favorite() }
  if is_typed('h') and can_see_link(edit app) { app.hurry() }
  if is_typed('s') { app.open_survey() }
  if is_typed('e') { app.show_dialog(:examples(0)) }
  if is_typed('?') { app.show_dialog(:help) }
  if is_typed('q') { ui.quit() }
}

fn is_typed(letter: Char) -> Bool { ui.is_pressed(:char(letter)) }

fn can_see_link(edit app: App) -> Bool {
  if app.shows_timeline { app.refuse("Press v to choose a link among the offers.") }
  not app.shows_timeline
}
