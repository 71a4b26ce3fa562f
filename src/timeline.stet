// A table of every network's traffic: its fate at each recent instant, for how many steps it was
// lost, and where it goes now.
import extra/term_ui as ui
import extra/tui { Run }
import ./app { App }
import ./look { faint, span }
import ./network { Id }
import ./rehearsal { Cause, Column, Fate, Sample }
import ./story

// The counts, the borders, the gaps and the scroll bar take this many columns.
const fixed_columns = 15

// The rows' labels can always be this wide, and wider if that leaves this much for the paths. The
// two just fill the names' share of 80 columns.
const usual_label_width = 16
const usual_path_width = 23

// Besides a row for each network, the panel has its border, the headings, the usual path and the
// legend.
pub const extra_rows = 5

table glyph(fate: Fate, is_rerouted: Bool) -> Str {
  :loops   | _     => "o"
  :dropped | _     => "·"
  _        | true  => "┃"
  :arrives | false => "━"
  :detour  | false => "≈"
}

table cause_glyph(cause: Cause) -> Str {
  :change(:fail_link(_, _))    => "×"
  :change(:restore_link(_, _)) => "+"
  :change(:favor(_, _))        => "p"
  :change(:hurry(_, _))        => "h"
  :new_rules(_)                => "R"
}

// The two columns that hold names, which share the room that the others leave.
data NameWidths { label: Size, path: Int }

fn NameWidths.of(app: App, room: Int) -> NameWidths {
  label = min(app.names.full_width(), max(room - usual_path_width, usual_label_width))
  NameWidths { label, path: room - label }
}

// The column is either wide enough for every label in full, or at least `usual_label_width`, which
// holds a # and 15 digits.
fn label(app: App, id: Id, widths: NameWidths) -> Text {
  app.names.label(id, widths.label) else panic("the labels' column has room for any number")
}

// A path that's too long will end in " …", and its next hop has to be told from the others by then.
fn path(app: App, id: Id, widths: NameWidths) -> Text {
  hops = app.rehearsal.traces[id].hops[1..]
  if hops.is_empty() { return "" }
  rest = hops[1..].map(hop => " {app.scenario().name(hop)}").join("")
  next = app.names.fit(hops[..1], widths.path - tui.display_width(" …"), whole => {
    tui.display_width(whole[0] + rest) <= widths.path
  })

  next[0] + rest
}

pub fn show(edit app: App, width: Size, height: ui.Length) {
  // The strip has two fifths of the columns that can stretch, and the names have the rest.
  room = width - fixed_columns
  strip_width = max(room * 2 / 5, 1)
  recent = copy app.rehearsal.timeline.last_items(strip_width)
  widths = NameWidths.of(app, room - strip_width)
  changes = recent.map(column => if column.cause is some(cause) { cause_glyph(cause) } else { " " })
  axis = changes.join("")
  columns = [
    ui.TableColumn { title: "", width: :fixed(widths.label) },
    ui.TableColumn { title: axis, width: :fixed(strip_width) },
    ui.TableColumn { title: "Loop", width: :fixed(4), align: :right },
    ui.TableColumn { title: "Drop", width: :fixed(4), align: :right },
    ui.TableColumn { title: "Goes by" },
  ]

  ui.panel(
    "Traffic to {app.scenario().name(app.scenario().origin)}, step by step",
    height: height,
    () => {
      count = app.scenario().networks.size
      selected = ui.table_list(
        "traffic",
        columns,
        count,
        app.selected,
        takes_focus: false,
        (id, column) => { cell(app, widths, recent, id, column) },
      )
      app.select(selected)
      ui.label(usual_path(app))
      ui.styled_text(legend(), wraps: false)
    },
  )
}

fn cell(app: App, widths: NameWidths, recent: [Frozen<Column>], id: Id, column: Size) {
  match column {
    0 => ui.label(label(app, id, widths))
    1 => ui.styled_text(recent.map(each => sample_span(each.samples[id])), wraps: false)
    2 => loss_label(app.rehearsal.losses(id).looped, :loops)
    3 => loss_label(app.rehearsal.losses(id).dropped, :dropped)
    else => ui.label(path(app, id, widths), style: look.fate_style(app.rehearsal.fate(id)))
  }
}

fn sample_span(sample: Sample) -> Run {
  span(glyph(sample.fate, sample.is_rerouted), look.fate_style(sample.fate))
}

fn loss_label(steps: Size, fate: Fate) {
  text = if steps < 10_000 { "{steps}" } else { "{steps / 1000}k" }
  ui.label(text, style: if steps == 0 { faint } else { look.fate_style(fate) }, align: :right)
}

fn usual_path(app: App) -> Text {
  if app.rehearsal.act.usual is :unsettled {
    return "No usual paths: routing wouldn't have settled."
  }

  hops = app.rehearsal.usual_hops(app.selected) else return " "
  "Usually {story.names(app.scenario(), hops, " → ")}"
}

fn legend() -> List<Run> {
  entries: List<(Fate, Bool, Str)> = [
    (:arrives, false, "arrives"),
    (:arrives, true, "changes path"),
    (:detour, false, "detour"),
    (:loops, false, "loops"),
    (:dropped, false, "dropped"),
  ]
  entries.flat_map(((fate, is_rerouted, meaning)) => {
    [sample_span(Sample { fate, is_rerouted }), span(" {meaning}  ", faint)]
  })
}
