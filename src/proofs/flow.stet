// An open path is a walk that `spread` follows to its end.
part of flow

spec fn arrival_at(arrows: [Arrow], path: [Id], at: Int) -> Arrival {
  if every before in 1..=at { is_along(arrows, path, before) } { return :straight }
  if is_along(arrows, path, at) { :along } else { :against }
}

spec fn has_spread(gates: Gates, question: Question, steps: [Step], found: Set<Visit>) -> Bool {
  found.has(start(question))
    and every arrow in gates.arrows.all { has_steps_of(steps, arrow) }
    and every step in steps {
      if is_open(gates, question, step) and found.has(step.from) { found.has(step.to) }
    }
}

proof fn open_path_is_found(
  gates: Gates,
  question: Question,
  steps: [Step],
  found: Set<Visit>,
  path: [Id],
  at: Int,
) {
  require has_spread(gates, question, steps, found), 0 <= at < path.size
  require is_path(gates.arrows.all, question, path),
    not is_closed(gates.arrows.all, gates.conditioned, path)
  claim found.has(Visit { id: path[at], arrival: arrival_at(gates.arrows.all, path, at) })

  if at == 0 { return }
  open_path_is_found(gates, question, steps, found, path, at - 1)
  all = gates.arrows.all
  before = arrival_at(all, path, at - 1)
  forward = Arrow { from: path[at - 1], to: path[at] }
  backward = Arrow { from: path[at], to: path[at - 1] }
  if all.has(forward) {
    leads_along(all, forward)
    prove steps.has(step_along(forward, before))
  } else {
    prove all.has(backward)
    prove steps.has(step_against(backward, before))
  }
}

proof fn no_path_leaks(gates: Gates, question: Question, steps: [Step], found: Set<Visit>) {
  require has_spread(gates, question, steps, found)
  require not found.has(Visit { id: question.outcome, arrival: :along })
  require not found.has(Visit { id: question.outcome, arrival: :against })
  claim closes_every_misleading_path(gates.arrows.all, gates.conditioned, question)

  prove every path: [Id] {
    if is_path(gates.arrows.all, question, path)
        and not is_closed(gates.arrows.all, gates.conditioned, path) {
      arrows.is_chain(gates.arrows.all, path)
    }
  } by {
    open_path_is_found(gates, question, steps, found, path, path.size - 1)
  }
}
