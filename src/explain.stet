// Puts paths, verdicts and refusals into plain words, for both the screen and the export.
import graph
import ./analysis { Analysis }
import ./arrows { Arrow, Id, downstream, leads_to }
import ./listing { Trail }
import ./separation { Kind, Gate, is_closed }
import ./study { Refusal, Study }
import ./suggest { SuggestedSet, Suggestions }

pub table kind_title(kind: Kind) -> Str {
  :misleading_open   => "misleading, open"
  :misleading_closed => "misleading, closed"
  :causal_open       => "causal, open"
  :causal_closed     => "causal, closed"
}

// Writes "A", "A and B" or "A, B and C".
pub fn name_list(study: Study, ids: [Id], conjunction: Str = "and") -> Text {
  var text = ""
  for at, id in ids {
    if at > 0 {
      text.add(if at == ids.size - 1 { " {conjunction} " } else { ", " })
    }

    text.add(study.name(id))
  }

  text
}

// As on the sheet, a held variable is in a box, an unmeasured one in parentheses and a selected one
// in braces.
pub fn marked_name(study: Study, id: Id) -> Text {
  match study.variables[id].status {
    :measured => study.name(id)
    :held => "[{study.name(id)}]"
    :unmeasured => "({study.name(id)})"
    :selected => "\{{study.name(id)}}"
  }
}

pub fn arrow_between(study: Study, left: Id, right: Id) -> Str {
  if points(study, left, right) { " → " } else { " ← " }
}

pub fn path_text(study: Study, ids: [Id]) -> Text {
  var text = ""
  for at, id in ids {
    if at > 0 { text.add(arrow_between(study, ids[at - 1], id)) }
    text.add(marked_name(study, id))
  }

  text
}

fn points(study: Study, from: Id, to: Id) -> Bool { study.arrows.all.has(Arrow { from, to }) }

pub fn path(study: Study, found: Analysis, trail: Trail) -> Text {
  (cause, outcome) = (study.name(found.question.cause), study.name(found.question.outcome))
  between = trail.ids[1..trail.ids.size - 1]
  way = if between.is_empty() { "directly" } else { "through {name_list(study, between)}" }
  sentences: List<Text> = match trail.kind {
    :causal_open => ["{cause} acts on {outcome} {way}. This is part of the effect under study."]
    :causal_closed => ["{cause} acts on {outcome} {way}."]
      + blockings(study, found, trail, "hides this part of the effect")
    :misleading_closed => ["This path carries no association."] + closings(study, found, trail)
    :misleading_open => openings(study, found, trail, way) + [remedy(study, found, trail)]
  }

  sentences.join(" ")
}

// Returns the positions on the path that have this gate.
fn positions(found: Analysis, trail: Trail, gate: Gate) -> List<Int> {
  claim every at in result {
    0 < at < trail.ids.size - 1 and found.gates.gate_at(trail.ids, at) == gate
  }

  var matching = List<Int>()
  for at in 1..trail.ids.size - 1 {
    if found.gates.gate_at(trail.ids, at) == gate { matching.push(at) }
  }

  matching
}

fn passing(found: Analysis, trail: Trail, gate: Gate) -> List<Id> {
  positions(found, trail, gate).map(at => trail.ids[at])
}

fn shared_effect(study: Study, ids: [Id], at: Int) -> Text {
  "{study.name(ids[at])} is a shared effect of {name_list(study, [ids[at - 1], ids[at + 1]])}"
}

// Says that the held variables which close the path have this effect, and then that the selected
// ones do.
fn blockings(study: Study, found: Analysis, trail: Trail, effect: Str) -> List<Text> {
  ids = passing(found, trail, :conditioned)
  (held, selected) = (ids.filter(id => study.is_held(id)), ids.filter(id => study.is_selected(id)))
  var sentences = List<Text>()
  if not held.is_empty() {
    sentences.push("Holding {name_list(study, held)} fixed {effect}.")
  }

  if not selected.is_empty() {
    sentences.push("The selection on {name_list(study, selected)} {effect}.")
  }

  sentences
}

fn closings(study: Study, found: Analysis, trail: Trail) -> List<Text> {
  var sentences = blockings(study, found, trail, "closes it")
  conditioned = if study.selections().is_empty() {
    "held fixed"
  } else {
    "held fixed or selected on"
  }

  for at in positions(found, trail, :shared_effect) {
    sentences.push(
      "{shared_effect(study, trail.ids, at)}, which closes the path while neither it nor a consequence of it is {conditioned}."
    )
  }

  sentences
}

// Returns the held or selected variables that open the path at a shared effect.
fn openers(study: Study, found: Analysis, shared: Id) -> List<Id> {
  claim every id: Id {
    result.has(id) == (found.gates.conditioned.has(id) and leads_to(study.arrows.all, shared, id))
  }

  below = downstream(study.arrows.all, shared)
  found.gates.conditioned.filter(id => below.has(id))
}

fn openings(study: Study, found: Analysis, trail: Trail, way: Str) -> List<Text> {
  ids = trail.ids
  (cause, outcome) = (study.name(found.question.cause), study.name(found.question.outcome))
  harm = "can link {cause} and {outcome} even if {cause} has no effect"
  opened = positions(found, trail, :opened_effect)
  if opened.is_empty() {
    // With no shared effect, the arrows all run away from one variable.
    for at in 1..ids.size - 1 {
      if points(study, ids[at], ids[at + 1]) {
        return ["{study.name(ids[at])} is a common cause, which {harm}."]
      }
    }

    return ["This path runs backward: {outcome} acts on {cause} {way}."]
  }

  opened.map(at => opening(study, found, ids, at)) + ["That {harm}."]
}

// Says what opens the path at the shared effect in this position.
fn opening(study: Study, found: Analysis, ids: [Id], at: Int) -> Text {
  shared = ids[at]
  all = openers(study, found, shared)
  (held, selected) = (all.filter(id => study.is_held(id)), all.filter(id => study.is_selected(id)))
  holding = "holding {if held.has(shared) { "it" } else { its_consequences(study, held) }} fixed"
  selection = "selection on {if selected.has(shared) { study.name(shared) } else { its_consequences(study, selected) }}"
  start = shared_effect(study, ids, at)
  if held.is_empty() { return "{start}, and the {selection} opens the path there." }
  also = if selected.is_empty() { "" } else { " The {selection} also opens it." }
  "{start}, and {holding} opens the path there.{also}"
}

fn its_consequences(study: Study, ids: [Id]) -> Text {
  "its {if ids.size == 1 { "consequence" } else { "consequences" }} {name_list(study, ids)}"
}

// Returns what to release to close the path at the first shared effect that no selection keeps
// open.
fn to_release(study: Study, found: Analysis, trail: Trail) -> List<Id>? {
  // No selection is to be undone, and the release closes the path with all else still in place.
  claim if result is some(ids) {
    every id in ids { not study.is_selected(id) }
  }

  claim if result is some(ids) and found.gates.arrows.all == study.arrows.all {
    is_closed(study.arrows.all, found.gates.conditioned.filter(id => not ids.has(id)), trail.ids)
  }

  for at in positions(found, trail, :opened_effect) {
    ids = openers(study, found, trail.ids[at])
    if not ids.any(id => study.is_selected(id)) { return ids }
  }

  none
}

fn remedy(study: Study, found: Analysis, trail: Trail) -> Text {
  free = passing(found, trail, :free)
  consequences = downstream(study.arrows.all, found.question.cause)
  closers = free.filter(id => study.is_measured(id) and not consequences.has(id))
  var ways = List<Text>()
  if to_release(study, found, trail) is some(ids) { ways.push("release {name_list(study, ids)}") }

  if not closers.is_empty() { ways.push("hold {name_list(study, closers, "or")} fixed") }
  if not ways.is_empty() { return "To close it, {ways.join(", or ")}." }
  if trail.ids.size == 2 { return "Nothing lies between them, so nothing can close it." }
  if free.is_empty() {
    return "Nothing else lies between them, so nothing can close it."
  }

  reasons = free.map(id => if study.is_measured(id) {
    "{study.name(id)} is a consequence of {study.name(found.question.cause)}"
  } else {
    "{study.name(id)} isn't measured"
  })

  "Nothing on it is fit to hold fixed: {reasons.join(", and ")}."
}

pub fn verdict(study: Study, found: Analysis) -> Text {
  claim (result == "Every misleading path is closed.") == (found.verdict is :clear)

  match found.verdict {
    :clear => "Every misleading path is closed."
    :distorted => "The selection distorts the effect."
    :holds_consequence => "A consequence of {study.name(found.question.cause)} is held fixed."
    :misled => {
      count = found.listing.trails.count(trail => trail.kind is :misleading_open)
      paths = count.with_noun("misleading path is", "misleading paths are")
      if found.listing.has_all_open_misleading { "{paths} open." } else { "At least {paths} open." }
    }
  }
}

// This goes with the verdict whenever anything is selected.
pub const about_sample = "The result is for people like those in the sample."

// Returns what else the student should know before she trusts an estimate.
pub fn cautions(study: Study, found: Analysis) -> List<Text> {
  others = other_cautions(study, found)
  if distortion_caution(study, found) is some(first) { [first] + others } else { others }
}

// Names the selections that distort the effect, if any do.
pub fn distortion_caution(study: Study, found: Analysis) -> Text? {
  if found.distorting.is_empty() { return none }
  "Selecting on {name_list(study, found.distorting)} distorts the effect."
}

// Returns the cautions that come after that one.
pub fn other_cautions(study: Study, found: Analysis) -> List<Text> {
  var sentences = List<Text>()
  if not found.distorting.is_empty() { sentences.push("Holding others fixed can't repair it.") }
  if not found.held_consequences.is_empty() {
    names = name_list(study, found.held_consequences)
    sentences.push(
      "Holding {names} fixed can bias the result, as {study.name(found.question.cause)} affects {if found.held_consequences.size == 1 { "it" } else { "them" }}."
    )
  }

  for id in [found.question.cause, found.question.outcome] {
    if not study.is_measured(id) {
      sentences.push("{study.name(id)} isn't measured, so the effect can't be estimated.")
    }
  }

  if not found.listing.has_all {
    sentences.push("There are too many paths to show, so only the shortest are listed and colored.")
  }

  sentences
}

// Under distortion, a set may close every misleading path and still not be suggested.
pub fn no_suggestion(found: Analysis) -> Text {
  lack = if found.distorting.is_empty() {
    "No set of variables that may be held closes every misleading path."
  } else {
    "No set is suggested while the effect is distorted."
  }

  if found.is_selection_obstacle { "{lack} The selection is the obstacle." } else { lack }
}

pub const no_paths = "No path joins the cause and the outcome."

pub fn about_suggestions(study: Study, suggestions: Suggestions) -> Text {
  subject = if study.selections().is_empty() { "Each" } else { "Together with the selection, each" }
  exception = if suggestions.has_keep_set() { " apart from what it says to keep" } else { "" }
  "{subject} of these closes every misleading path, and has nothing to spare{exception}."
}

pub const more_suggestions = "There may be other sets, including smaller ones."

// Returns the words for each set, in order.
pub fn suggested_sets(study: Study, suggestions: Suggestions) -> List<Text> {
  suggestions.sets.map(set => suggestion(study, set))
}

// A set that keeps more than `max_kept` variables has an ellipsis in place of the last of them.
pub fn suggestion(study: Study, set: SuggestedSet, max_kept: Size? = none) -> Text {
  match set.kind {
    :keep => keeping(study, set.ids, max_kept)
    :hold_only if set.ids.is_empty() => "Hold nothing fixed"
    :hold_only => "Hold only {name_list(study, set.ids)} fixed"
  }
}

fn keeping(study: Study, set: [Id], max_kept: Size?) -> Text {
  (kept, added) = (set.filter(id => study.is_held(id)), set.filter(id => not study.is_held(id)))
  addition = if added.is_empty() { "add nothing" } else { "also hold {name_list(study, added)}" }
  names = if max_kept is some(count) and count < kept.size {
    "{kept[..count].map(id => "{study.name(id)}, ").join("")}…"
  } else {
    name_list(study, kept)
  }

  "Keep {names} fixed, and {addition}"
}

// Writes the shortest cycle that a refused arrow would have made.
fn cycle_text(study: Study, refused: Arrow) -> Text {
  // These are nearest first, so the first of them to point at a variable is on a shortest way to
  // it.
  nearest = graph
    .reachable([refused.to], id => {
      study.arrows.all.filter(arrow => arrow.from == id).map(arrow => arrow.to)
    })
    .into_list()
  var backward: List<Id> = [refused.from], last = refused.from
  while last != refused.to {
    last = nearest.first_where(id => points(study, id, last)) else panic("there's no cycle")
    backward.push(last)
  }

  (backward + [refused.from]).reversed().map(id => "{study.name(id)}").join(" → ")
}

pub fn refusal(study: Study, refused: Refusal) -> Text {
  match refused {
    :blank_name => "A variable needs a name."
    :unprintable_name => "That name has a character that can't be shown."
    :name_taken(name) => "There's already a variable called {name}."
    :spot_taken(id) => "{study.name(id)} is already in that spot."
    :cycle(arrow) => "Refused, as that would make a cycle: {cycle_text(study, arrow)}"
    :not_measured(id) => "{study.name(id)} isn't measured, so it can't be held fixed."
    :in_question(id) => "{study.name(id)} is part of the question, so it can't be held fixed."
    :selecting_question(id) =>
      "{study.name(id)} is part of the question, so it can't be selected on."
    :selected(id) => "{study.name(id)} is selected on, so it can't be held fixed, unmeasured or part of the question."
  }
}
