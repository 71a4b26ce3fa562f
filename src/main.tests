// These tests run the real main on a fake terminal. Time is simulated, so waiting takes no time.
import sockets { FakeSignals }
import system { FakeDisk, FakeEnv, FakeLog, FakeStdin, FakeStdout }
import unix { FakeTerminal }

with Env = FakeEnv.new(),
  Fs, Disk, FileInfo, FileControl = FakeDisk.new(),
  Log = FakeLog.new(),
  Signals = FakeSignals.new(),
  Stdin = FakeStdin { input: [], stays_open: true },
  Stdout, Console = FakeStdout.new(),
  Terminal = FakeTerminal.new()

test "q quits, and the terminal is put back" {
  // If the q were lost, the program would rightly keep running.
  run_as_written()
  Stdin.after(1s, "\r")
  Stdin.after(2s, "q")
  expect main() == 0 and Terminal.mode is :normal
  expect Stdout.out.contains("SETTLED")
}

test "Ctrl-C isn't a success" {
  run_as_written()
  Stdin.after(1s, "\x03")
  expect main() == 130
}

test "the terminal is put back after SIGTERM" {
  run_as_written()  // If the signal were lost, the program would rightly keep running.
  Signals.after(1s, :term)
  _ = main()
  expect Terminal.mode is :normal and Signals.exit_signal == :term
}

test "the program says so if there's no terminal" {
  Terminal.attached = false
  expect main() == 1 and Log.lines.any(line => line.contains("can't use the terminal"))
}

fn give_file(text: Str) {
  Env.arguments = ["mine.routes"]
  Fs.files["mine.routes"] = copy text.bytes
}

test "the program shows the scenario in a file" {
  run_as_written()
  give_file("networks Ash Home\norigin Home\nAsh provides Home\ntitle Mine")
  Stdin.after(1s, "q")
  expect main() == 0 and Stdout.out.contains("Mine")
}

test "a mistake in the file is reported by its line, before the screen opens" {
  run_as_written()
  give_file("networks Ash Home\norigin Home\nAsh provides Hmoe")
  expect main() == 1 and Stdout.out.is_empty()
  expect Log.lines == ["routes: mine.routes: line 3: no `networks` line has the name Hmoe"]
}

test "a file that's missing is reported before the screen opens" {
  run_as_written()
  Env.arguments = ["gone.routes"]
  expect main() == 1 and Log.lines == ["routes: gone.routes: no such file or folder"]
}

test "l loads the file again, and a mistake in it is shown without ending the program" {
  run_as_written()
  give_file("networks Home\norigin Home")
  var app = App.new(examples.all()[0])
  file = cli.read<Options>("routes").file
  reload(edit app, file)
  expect app.scenario().title == "Routes to Home" and app.notice.is_empty()

  give_file("networks Home")
  reload(edit app, file)
  expect app.scenario().title == "Routes to Home"
  expect app.notice == "mine.routes: expected a line such as `origin NAME`"
}

test "l says why it can't read the file, and leaves the rehearsal as it was" {
  run_as_written()
  give_file("networks Ash Home\norigin Home\nAsh provides Home")
  file = cli.read<Options>("routes").file
  var app = App.new(load(file else panic("a file was named")))
  app.run_to_verdict()
  before = copy app

  Fs.files["mine.routes"] = [0xff]
  reload(edit app, file)
  expect app == App { ..before, notice: "mine.routes: it isn't UTF-8 text" }

  io.remove("mine.routes")
  reload(edit app, file)
  expect app == App { ..before, notice: "mine.routes: no such file or folder" }

  file_details.make_pipe("mine.routes", 0x180)
  reload(edit app, file)
  notice = "mine.routes can't be loaded again, since it's a pipe or a device."
  expect app == App { ..before, notice }
}

test "l says so if no file was named" {
  run_as_written()
  Stdin.after(1s, "l")
  Stdin.after(2s, "q")
  expect main() == 0 and Stdout.out.contains("no file to load")
}

test "l keeps the choice of rules, for as long as the file has a proposal" {
  run_as_written()
  unmarked = "networks Ash Home\norigin Home\nAsh provides Home"
  give_file("{unmarked}\nproposed Ash rejects all")
  file = cli.read<Options>("routes").file
  var app = App.new(examples.all()[0])
  reload(edit app, file)
  expect app.rules_title() == "Today's rules"

  app.restart_under_other_rules()
  reload(edit app, file)
  app.run_to_verdict()
  expect app.rules_title() == "Proposed rules" and app.rehearsal.fate(0) == :dropped

  give_file(unmarked)
  reload(edit app, file)
  expect app.rehearsal.act.rules == :today and app.rules_title() is none
}

test "l goes by the rules that x put into effect" {
  run_as_written()
  give_file("networks Ash Home\norigin Home\nAsh provides Home\nproposed Ash rejects all")
  file = cli.read<Options>("routes").file
  var app = App.new(load(file else panic("a file was named")))
  app.run_to_verdict()
  app.switch_rules()
  reload(edit app, file)
  expect app.rules_title() == "Proposed rules" and app.rehearsal.steps() == 0
}

test "l does nothing while the survey is open" {
  run_as_written()
  Stdin.after(1s, "s")
  Stdin.after(2s, "l")
  Stdin.after(3s, "q")
  expect main() == 0 and Stdout.out.contains("No failure")
  expect not Stdout.out.contains("no file to load")
}
