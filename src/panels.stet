// The panels that show the selected network's offers, and the queued messages.
import extra/term_ui as ui
import extra/tui { Run, Style }
import ./app { App }
import ./look { accent, alarm, faint, plain, span, strong }
import ./network { Relation }
import ./router { Message }
import ./story

table relation_label(relation: Relation) -> Str {
  :customer => "cust"
  :peer     => "peer"
  :provider => "prov"
}

pub fn offers(edit app: App, max_rows: Size) {
  name = copy app.scenario().name(app.selected)
  count = app.router().sessions.size
  title = if app.router().is_origin { "{name}, the origin" } else { "Offers to {name}" }
  ui.panel(title, () => {
    ui.component(name, () => {
      app.session = ui.list(
        "offers",
        count,
        app.session,
        takes_focus: false,
        height: :at_most(max_rows),
        at => offer_row(app, at),
      )
    })

    if app.router().reason() is some(reason) {
      ui.label("Why: {story.reason_text(reason)}", style: faint)
    }
  })
}

fn offer_row(app: App, at: Size) {
  router = app.router()
  session = router.sessions[at]
  is_chosen = router.choice() == some(at)
  style = if is_chosen { accent } else { plain }
  preference = match session.offer {
    _ if router.favorite == some(session.neighbor) => "fav"
    some(path) => "{router.network.preference(path)}"
    none => "–"
  }

  relation = relation_label(router.network.relation_to(session.neighbor))
  name = app.scenario().name(session.neighbor)
  offer = match session.offer {
    some(path) => span(story.names(app.scenario(), path, " "), style)
    none if not session.is_up => span("{name} (link down)", alarm)
    none if was_just_refused(app, at) => span("{name} (refused)", alarm)
    none => span("{name} (no offer)", faint)
  }

  ui.row(gap: 1, () => {
    marker = if is_chosen { "▶" } else { " " }
    ui.label("{marker} {relation} {preference.pad_start(3)}", style: style)
    ui.styled_text([offer], width: :fill)
  })
}

fn was_just_refused(app: App, at: Size) -> Bool {
  delivery = app.rehearsal.act.run.last_delivery else return false
  delivery.message.to == app.selected
    and delivery.message.from == app.router().sessions[at].neighbor
    and delivery.reception is :contains_itself | :rejected_by_policy
}

pub fn queue(app: App) {
  messages = app.rehearsal.act.run.world.queue
  ui.panel("Queue: {messages.size.with_noun("message", "messages")}", height: :fill, () => {
    ui.scroll_list("queue", messages.size, takes_focus: false, at => {
      ui.styled_text(
        message_row(app, messages[at], if at == 0 { strong } else { plain }),
        wraps: false,
      )
    })
  })
}

fn message_row(app: App, message: Message, style: Style) -> List<Run> {
  link = span(story.names(app.scenario(), [message.from, message.to], "→").pad_end(11) + " ", style)
  match message.path {
    some(path) => [link, span(story.names(app.scenario(), path, " "), faint)]
    none => [link, span("withdrawal", Style { color: :red })]
  }
}
