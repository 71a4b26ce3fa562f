// Puts what happens in a rehearsal into words.
import ./network { Id }
import ./rehearsal { Rehearsal }
import ./router { Message, Reason, Router }
import ./rules { Rules }
import ./scenario { Scenario }
import ./world { Change, Delivery }

pub fn names(scenario: Scenario, ids: [Id], separator: Str) -> Text {
  ids.map(id => scenario.name(id)).join(separator)
}

fn path_text(scenario: Scenario, path: [Id]) -> Text { "[{names(scenario, path, " ")}]" }

pub table reason_text(reason: Reason) -> Str {
  :only_offer => "the only offer"
  :favorite   => "its favorite neighbor"
  :preference => "highest preference"
  :length     => "same preference, shorter path"
  :tie        => "a tie, won by the first named"
}

pub fn change_text(scenario: Scenario, change: Change) -> Text {
  match change {
    :fail_link(id, other) => "link {names(scenario, [id, other], "–")} fails"
    :restore_link(id, other) => "link {names(scenario, [id, other], "–")} comes up"
    :favor(id, some(other)) => "{scenario.name(id)} favors {scenario.name(other)}"
    :favor(id, none) => "{scenario.name(id)} goes back to its own preferences"
    :hurry(from, to) => "the next message from {names(scenario, [from, to], " to ")} goes first"
  }
}

table new_rules_text(rules: Rules) -> Str {
  :today    => "today's rules take effect"
  :proposed => "the proposed rules take effect"
}

fn skip_text(scenario: Scenario, change: Change) -> Text {
  match change {
    :fail_link(id, other) => "link {names(scenario, [id, other], "–")} is already down"
    :restore_link(id, other) => "link {names(scenario, [id, other], "–")} is already up"
    :favor(id, some(other)) => "{scenario.name(id)} already favors {scenario.name(other)}"
    :favor(_, none) | :hurry(_, _) => panic("a file can't plan that")
  }
}

// Returns up to three lines about the last step or change.
pub fn latest(rehearsal: Rehearsal) -> List<Text> {
  scenario = rehearsal.scenario.value
  routers = rehearsal.act.run.world.routers
  if rehearsal.has_just_skipped() {
    return ["Nothing changes: {skip_text(scenario, scenario.plan[rehearsal.act.planned - 1])}."]
  }

  if rehearsal.act.run.last_delivery is some(delivery) {
    return [
      arrival(scenario, delivery),
      decision(scenario, routers[delivery.message.to], delivery.old_route),
      news(scenario, delivery.sent),
    ]
  }

  change = match rehearsal.act.cause {
    none => return []
    some(:new_rules(rules)) => return ["Change: {new_rules_text(rules)}."]
    some(:change(made)) => made
  }

  affected: List<Id> = match change {
    :fail_link(id, other) => [id, other]
    :favor(id, _) => [id]
    :restore_link(_, _) | :hurry(_, _) => []
  }

  var lines: List<Text> = ["Change: {change_text(scenario, change)}."]
  for id in affected { lines.push(position(scenario, routers[id])) }
  lines
}

fn arrival(scenario: Scenario, delivery: Delivery) -> Text {
  (from, to) = (scenario.name(delivery.message.from), scenario.name(delivery.message.to))
  path = delivery.message.path else return "{from} withdraws its offer to {to}."
  announced = "{from} announces {path_text(scenario, path)} to {to}"
  match delivery.reception {
    :accepted | :withdrawn => "{announced}."
    :contains_itself => "{announced}, which refuses a path through itself."
    :rejected_by_policy => "{announced}, whose policy rejects it."
  }
}

fn decision(scenario: Scenario, router: Router, old_route: List<Id>?) -> Text {
  if router.is_origin { return position(scenario, router) }
  name = scenario.name(router.id)
  match (old_route, router.route()) {
    (none, none) => "{name} still has no route."
    (some(_), none) => "{name} is left with no route."
    (none, some(_)) => "{name} takes {choice(scenario, router)}."
    (before, after) if before == after => "{name} keeps {choice(scenario, router)}."
    else => "{name} switches to {choice(scenario, router)}."
  }
}

fn position(scenario: Scenario, router: Router) -> Text {
  name = scenario.name(router.id)
  if router.is_origin { return "{name} is the origin, and needs no route." }
  if router.route() is none {
    "{name} has no route."
  } else {
    "{name} uses {choice(scenario, router)}."
  }
}

fn choice(scenario: Scenario, router: Router) -> Text {
  (some(route), some(reason)) = (router.route(), router.reason()) else panic("it has an offer")
  "{path_text(scenario, route)}: {reason_text(reason)}"
}

fn news(scenario: Scenario, sent: [Message]) -> Text {
  told = names(scenario, sent.filter(each => each.path is not none).map(each => each.to), ", ")
  cut_off = names(scenario, sent.filter(each => each.path is none).map(each => each.to), ", ")
  match (told.is_empty(), cut_off.is_empty()) {
    (true, true) => "It sends nothing."
    (false, true) => "It announces this to {told}."
    (true, false) => "It withdraws its offer to {cut_off}."
    (false, false) => "It announces this to {told}, and withdraws its offer to {cut_off}."
  }
}
