// Looks at all paths at once, of which there can be far too many to list. It follows an association
// as it spreads from the cause, a step at a time.
import ./arrows { Arrow, Id, leads_along }
import ./separation {
  Gates, are_joined, closes, closes_every_misleading_path, is_along, is_closed, is_path,
}
import ./study { Question }

part proofs/flow

// How a walk from the cause came to a variable. It's `straight` if it has followed the arrows all
// the way. Otherwise its last step was `along` an arrow or `against` one.
pub type Arrival = straight | along | against

pub data Visit { id: Id, arrival: Arrival }
pub data Step { from: Visit, to: Visit }

pub fn start(question: Question) -> Visit { Visit { id: question.cause, arrival: :straight } }

fn step_along(arrow: Arrow, arrival: Arrival) -> Step {
  Step {
    from: Visit { id: arrow.from, arrival },
    to: Visit { id: arrow.to, arrival: if arrival is :straight { :straight } else { :along } },
  }
}

fn step_against(arrow: Arrow, arrival: Arrival) -> Step {
  Step { from: Visit { id: arrow.to, arrival }, to: Visit { id: arrow.from, arrival: :against } }
}

spec fn has_steps_of(steps: [Step], arrow: Arrow) -> Bool {
  every arrival: Arrival {
    steps.has(step_along(arrow, arrival)) and steps.has(step_against(arrow, arrival))
  }
}

// Returns every step that a walk can take, whether it's open or not.
pub fn all_steps(arrows: [Arrow]) -> List<Step> {
  claim every arrow in arrows { has_steps_of(result, arrow) }
  claim every step in result { are_joined(arrows, step.from.id, step.to.id) }

  var steps = List<Step>()
  for arrow in arrows {
    steps.extend([
      step_along(arrow, :straight),
      step_along(arrow, :along),
      step_along(arrow, :against),
      step_against(arrow, :straight),
      step_against(arrow, :along),
      step_against(arrow, :against),
    ])
  }

  steps
}

// Says whether an association on its way from the cause to the outcome can take this step.
pub fn is_open(gates: Gates, question: Question, step: Step) -> Bool {
  if step.from.id == question.outcome or step.to.id == question.cause { return false }
  is_shared = step.from.arrival is not :against and step.to.arrival is :against
  step.from.id == question.cause or gates.gate_through(step.from.id, is_shared).is_open
}

fn spread(steps: [Step], first: Visit) -> Set<Visit> {
  claim result.has(first)
  claim every step in steps {
    if result.has(step.from) { result.has(step.to) }
  }

  var found = Set<Visit>()
  found.add(first)
  loop {
    fresh = steps.filter(step => found.has(step.from) and not found.has(step.to))
    if fresh.is_empty() { return found }
    found.extend(fresh.map(step => step.to))
  }
}

// Returns true only if every misleading path is closed. If they all are, it returns true, unless a
// step on a causal path or a consequence of one is held or selected: a walk may then turn back
// there and rejoin a causal path.
pub fn is_sealed(gates: Gates, question: Question) -> Bool {
  claim if result {
    closes_every_misleading_path(gates.arrows.all, gates.conditioned, question)
  }

  steps = all_steps(gates.arrows.all)
  found = spread(steps.filter(step => is_open(gates, question, step)), start(question))
  leaks = found.has(Visit { id: question.outcome, arrival: :along })
    or found.has(Visit { id: question.outcome, arrival: :against })
  prove if not leaks {
    closes_every_misleading_path(gates.arrows.all, gates.conditioned, question)
  } by {
    no_path_leaks(gates, question, steps, found)
  }

  not leaks
}
