// D-separation: which paths between two variables can carry an association, given the variables
// that are conditioned on. Those are the held ones and the selected ones together, since both act
// on a path in the same way. The spec functions are the textbook's definitions.
import ./arrows {
  Arrow, Arrows, Id, is_chain, leads_along, leads_to_any, leads_to_itself, upstream,
}
import ./study { Question }

// A path goes from the cause to the outcome, along arrows or against them, and never comes back to
// a variable.
pub spec fn is_path(arrows: [Arrow], question: Question, path: [Id]) -> Bool {
  path.size >= 2
    and path[0] == question.cause
    and path[path.size - 1] == question.outcome
    and every at in 1..path.size { are_joined(arrows, path[at - 1], path[at]) }
    and every at in 0..path.size {
      every before in 0..at { path[before] != path[at] }
    }
}

pub spec fn are_joined(arrows: [Arrow], a: Id, b: Id) -> Bool {
  arrows.has(Arrow { from: a, to: b }) or arrows.has(Arrow { from: b, to: a })
}

// The path comes to this position along an arrow.
pub spec fn is_along(arrows: [Arrow], path: [Id], at: Int) -> Bool {
  0 < at < path.size and arrows.has(Arrow { from: path[at - 1], to: path[at] })
}

// Both of the path's arrows point into the variable at this position. It's also called a collider.
pub spec fn is_shared_effect(arrows: [Arrow], path: [Id], at: Int) -> Bool {
  0 < at < path.size - 1
    and arrows.has(Arrow { from: path[at - 1], to: path[at] })
    and arrows.has(Arrow { from: path[at + 1], to: path[at] })
}

// A shared effect closes a path, unless it or one of its consequences is conditioned on. Any other
// variable closes a path only if it's conditioned on.
pub spec fn closes(arrows: [Arrow], conditioned: [Id], path: [Id], at: Int) -> Bool {
  0 < at < path.size - 1
    and if is_shared_effect(arrows, path, at) {
      not leads_to_any(arrows, path[at], conditioned)
    } else {
      conditioned.has(path[at])
    }
}

pub spec fn is_closed(arrows: [Arrow], conditioned: [Id], path: [Id]) -> Bool {
  any at in 1..path.size - 1 { closes(arrows, conditioned, path, at) }
}

pub spec fn closes_every_misleading_path(
  arrows: [Arrow],
  conditioned: [Id],
  question: Question,
) -> Bool {
  every path: [Id] {
    if is_path(arrows, question, path) and not is_chain(arrows, path) {
      is_closed(arrows, conditioned, path)
    }
  }
}

// What one variable does to a path that goes through it.
pub table Gate  | is_open: Bool | is_shared_effect: Bool {
  free          | true          | false
  conditioned   | false         | false
  shared_effect | false         | true
  opened_effect | true          | true
}

// A causal path follows the arrows all the way, and any other is misleading.
pub table Kind      | is_causal: Bool | is_open: Bool {
  misleading_open   | false           | true
  causal_closed     | true            | false
  causal_open       | true            | true
  misleading_closed | false           | false
}

// A diagram with some of its variables conditioned on. Only the study can tell which of those are
// held and which are selected.
pub type Gates { pub readonly arrows: Arrows, pub readonly conditioned: List<Id>, opened: Set<Id> }
  claim every id: Id {
    @opened.has(id) == leads_to_any(@arrows.all, id, @conditioned)
  }

pub fn Gates.new(arrows: Arrows, conditioned: [Id]) -> Gates {
  claim result.arrows.all == arrows.all and result.conditioned == conditioned

  Gates { arrows, conditioned, opened: upstream(arrows.all, conditioned) }
}

pub fn Gates.gate_through(self, id: Id, is_shared: Bool) -> Gate {
  if is_shared {
    return if @opened.has(id) { :opened_effect } else { :shared_effect }
  }

  if @conditioned.has(id) { :conditioned } else { :free }
}

fn Gates.has_arrow(self, from: Id, to: Id) -> Bool { @arrows.all.has(Arrow { from, to }) }

pub fn Gates.gate_at(self, path: [Id], at: Int) -> Gate {
  require 0 < at < path.size - 1
  claim result.is_open == not closes(@arrows.all, @conditioned, path, at)
  claim result.is_shared_effect == is_shared_effect(@arrows.all, path, at)

  is_shared = @has_arrow(path[at - 1], path[at]) and @has_arrow(path[at + 1], path[at])
  @gate_through(path[at], is_shared)
}

pub fn Gates.kind(self, path: [Id]) -> Kind {
  require path.size >= 2
  claim result.is_causal == is_chain(@arrows.all, path)
  claim result.is_open == not is_closed(@arrows.all, @conditioned, path)

  is_open = every at in 1..path.size - 1 { @gate_at(path, at).is_open }
  if every at in 1..path.size { @has_arrow(path[at - 1], path[at]) } {
    if is_open { :causal_open } else { :causal_closed }
  } else {
    if is_open { :misleading_open } else { :misleading_closed }
  }
}

// When a path's only variable between its ends is a shared effect, holding that fixed opens it.
pub proof fn holding_a_shared_effect_opens(
  arrows: Arrows,
  conditioned: [Id],
  a: Id,
  shared: Id,
  b: Id,
) {
  require arrows.all.has(Arrow { from: a, to: shared }),
    arrows.all.has(Arrow { from: b, to: shared })
  claim if conditioned.has(shared) {
    Gates.new(arrows, conditioned).kind([a, shared, b]) == :misleading_open
  }

  claim if conditioned.is_empty() {
    Gates.new(arrows, conditioned).kind([a, shared, b]) == :misleading_closed
  }

  leads_along(arrows.all, Arrow { from: b, to: shared })
}
