// routes [FILE]
//
// Steps through the scenario in FILE, or a built-in one, until the user quits.
import cli
import file_details
import io
import screen_io { ScreenIo }
import system
import terminal
import extra/term_ui as ui
import ./app { App }
import ./examples
import ./scenario { Invalid, Scenario }
import ./view

// Steps route announcements among the networks that FILE describes, or in a built-in example.
data Options { file: cli.File? }

Options is cli.Cli { file as "FILE" }

// How long the program has to finish after a signal such as SIGTERM.
const time_to_stop = 5s

fn load(file: cli.File) -> Scenario fails Invalid {
  text = io.read_text(file.path()) catch e { fail Invalid { message: "{e.unquoted()}" } }
  parse(file, text)
}

// Only a regular file will do now, since no key would work while a pipe or a device was waited for.
fn load_again(file: cli.File) -> Scenario fails Invalid {
  text = read_regular_file(file.path()) catch e {
    if e.reason is :not_file {
      fail Invalid {
        message: "{file.text()} can't be loaded again, since it's a pipe or a device.",
      }
    }

    // The failure may spell the name another way, as in ./FILE.
    fail Invalid { message: io.error(file.path(), e.reason).unquoted() }
  }

  parse(file, text)
}

fn read_regular_file(path: Path) -> Text {
  file_details.open_regular_file(path).read_all().into_text() else fail io.error(path, :not_utf8)
}

fn parse(file: cli.File, text: Str) -> Scenario fails Invalid {
  scenario.parse(text) catch e { fail Invalid { message: "{file.text()}: {e.describe()}" } }
}

// A mistake in the file leaves the rehearsal as it was.
fn reload(edit app: App, file: cli.File?) {
  named =
    file else return app.refuse("There's no file to load. Name one when you start the program.")
  app.open(load_again(named), app.rehearsal.act.rules) catch e { app.refuse(e.message) }
}

// Takes over the terminal, runs the view until it ends, and then puts the terminal back.
fn run_on_screen(edit app: App, file: cli.File?) -> ui.Ending {
  (ending, received) = terminal.full_screen(time_to_stop, screen => with ScreenIo = screen.io() {
    ui.run(edit app, (edit draft, edit provider) => with ui.View = edit provider {
      if ui.is_pressed(:char('l')) { reload(edit draft, file) }
      view.show(edit draft)
    })
  })

  // If a signal stopped the program, it exits by that signal once main has returned.
  if received is some(signal) { Signals.exit_with_signal(signal) }
  ending
}

fn main() -> u8 {
  options = cli.read<Options>("routes") catch e { return cli.report(e) }
  first = (if options.file is some(file) { load(file) } else { examples.all()[0] }) catch e {
    return io.report(1, "routes: {system.unquoted_line(e.message)}")
  }

  var app = App.new(first)
  ending = run_on_screen(edit app, options.file) catch e {
    return io.report(1, "routes: can't use the terminal: {e}")
  }

  match ending {
    :quit => 0
    :interrupted => 130  // as a shell reports Ctrl-C
  }
}
