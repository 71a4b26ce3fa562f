// The panels that show the selected network's offers, and the queued messages.
import extra/term_ui as ui
import extra/tui { Run, Style }
import ./app { App }
import ./look { accent, alarm, faint, plain, span, strong }
import ./network { Relation }
import ./router { Message }
import ./story
import ./wrapping

// A panel's border takes this many rows, and as many columns.
pub const border_size = 2

// The list of offers leaves room for its border and its "Why" line, and then for the queue's border
// and one row of it.
const rows_around_offers = (border_size + 1) + (border_size + 1)

// The offers take the rows that they need, and the queue has the rest.
pub fn show(edit app: App, columns: Size, rows: Size) {
  ui.column(width: :fixed(columns), () => {
    offers(edit app, max(columns - border_size, 0), max(rows - rows_around_offers, 1))
    queue(app)
  })
}

table relation_label(relation: Relation) -> Str {
  :customer => "cust"
  :peer     => "peer"
  :provider => "prov"
}

fn offers(edit app: App, columns: Size, max_rows: Size) {
  name = copy app.scenario().name(app.selected)
  rows = List.filled_by(app.router().sessions.size, at => offer_row(app, at))
  move_selection(edit app.session, rows.size)
  needs = rows.map(row => row.height(columns))
  heights = offer_heights(needs, app.session, app.router().choice(), max_rows)
  shown = List.filled_by(rows.size, at => Size(at)).filter(at => heights[at] > 0)

  title = if app.router().is_origin { "{name}, the origin" } else { "Offers to {name}" }
  ui.panel(title, () => {
    ui.component(name, () => {
      picked = ui.list(
        "offers",
        shown.size,
        shown.find(app.session) else 0,
        takes_focus: false,
        height: :at_most(max_rows),
        index => rows[shown[index]].show(heights[shown[index]]),
      )
      if shown.get(picked) is some(at) { app.session = at }
    })

    if shown.size < rows.size { ui.label("  ↑↓ {rows.size - shown.size} more", style: faint) }
    if app.router().reason() is some(reason) {
      ui.label("Why: {story.reason_text(reason)}", style: faint)
    }
  })
}

// The list's own keys would only reach the offers that are in sight.
fn move_selection(edit selected: Size, count: Size) {
  if count == 0 { return }
  if ui.is_pressed(:up) { selected = max(selected - 1, 0) }
  if ui.is_pressed(:down) { selected = min(selected + 1, count - 1) }
  if ui.is_pressed(:home) { selected = 0 }
  if ui.is_pressed(:end) { selected = count - 1 }
}

// Returns how many rows each offer gets, which is none for one that's out of sight. The selected
// one and the one in use come first, and then those around the selection.
fn offer_heights(needs: [Size], selected: Size, in_use: Size?, max_rows: Size) -> List<Size> {
  if needs.sum() <= max_rows { return needs }
  var kept: List<Size> = [selected], heights = List.filled(needs.size, Size(0))
  if in_use is some(at) { kept.push_unique(at) }

  // One row goes to saying that there are more.
  room = if kept.size < needs.size { max_rows - 1 } else { max_rows }
  for index, height in wrapping.share(kept.map(at => needs[at]), room) {
    heights[kept[index]] = height
  }

  others = List.filled_by(needs.size, at => Size(at)).filter(at => not kept.has(at))
  for at in others.sorted_by(other => (other - selected).abs()) {
    if heights.sum() + needs[at] > room { break }
    heights[at] = needs[at]
  }

  heights
}

// The heading has the ▶, the relation and the preference, and the offer wraps beside it.
data OfferRow { heading: Run, offer: Run }

// Besides the gap after the heading, a list always keeps a column for its scroll bar.
fn OfferRow.height(self, columns: Size) -> Size {
  wrapping.rows_for([@offer], max(columns - tui.display_width(@heading.text) - 2, 1))
}

fn OfferRow.show(self, height: Size) {
  ui.row(height: :fixed(height), gap: 1, () => {
    ui.label(@heading.text, style: @heading.style)
    ui.styled_text([@offer], width: :fill)
  })
}

fn offer_row(app: App, at: Size) -> OfferRow {
  router = app.router()
  session = router.sessions[at]
  is_chosen = router.choice() == some(at)
  style = if is_chosen { accent } else { plain }
  preference = match session.offer {
    _ if router.favorite == some(session.neighbor) => "fav"
    some(path) => "{router.network.preference(path)}"
    none => "–"
  }

  relation = relation_label(router.network.relation_to(session.neighbor))
  name = app.scenario().name(session.neighbor)
  offer = match session.offer {
    some(path) => span(story.names(app.scenario(), path, " "), style)
    none if not session.is_up => span("{name} (link down)", alarm)
    none if was_just_refused(app, at) => span("{name} (refused)", alarm)
    none => span("{name} (no offer)", faint)
  }

  marker = if is_chosen { "▶" } else { " " }
  OfferRow { heading: span("{marker} {relation} {preference.pad_start(3)}", style), offer }
}

fn was_just_refused(app: App, at: Size) -> Bool {
  delivery = app.rehearsal.act.run.last_delivery else return false
  delivery.message.to == app.selected
    and delivery.message.from == app.router().sessions[at].neighbor
    and delivery.reception is :contains_itself | :rejected_by_policy
}

fn queue(app: App) {
  messages = app.rehearsal.act.run.world.queue
  ui.panel("Queue: {messages.size.with_noun("message", "messages")}", height: :fill, () => {
    ui.with_size((_, rows) => {
      ui.scroll_list("queue", messages.size, takes_focus: false, at => {
        ui.styled_text(message_row(app, messages[at], if at == 0 { strong } else { plain }))
      })

      if app.dialog is none { handle_paging(rows) }

      // The queue shows its front again whenever the rehearsal moves.
      if ui.has_changed("instant", app.instant()) { ui.scroll_to("queue", 0) }
    })
  })
}

// The other lists on the screen would take these keys first.
fn handle_paging(rows: Size) {
  ui.intercept_keys(event => {
    match event {
      :key(:page_down, :plain) => ui.scroll_by("queue", rows)
      :key(:page_up, :plain) => ui.scroll_by("queue", -rows)
      else => return false
    }

    true
  })
}

fn message_row(app: App, message: Message, style: Style) -> List<Run> {
  link = span(story.names(app.scenario(), [message.from, message.to], "→").pad_end(11) + " ", style)
  match message.path {
    some(path) => [link, span(story.names(app.scenario(), path, " "), faint)]
    none => [link, span("withdrawal", Style { color: :red })]
  }
}
