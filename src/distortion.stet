// Finds the selections that distort the effect itself, which holding others fixed can't repair.
import ./arrows { Arrow, Id, downstream, downstream_of_all, leads_to, upstream }
import ./study { Question, Study }

// The outcome counts, if any causal path reaches it, and the cause doesn't.
pub spec fn is_on_causal_path(arrows: [Arrow], question: Question, id: Id) -> Bool {
  id != question.cause
    and leads_to(arrows, question.cause, id)
    and leads_to(arrows, id, question.outcome)
}

// Selecting on this variable would distort the effect.
pub spec fn distorts(arrows: [Arrow], question: Question, id: Id) -> Bool {
  any step: Id {
    is_on_causal_path(arrows, question, step) and leads_to(arrows, step, id)
  }
}

pub fn on_causal_paths(arrows: [Arrow], question: Question) -> Set<Id> {
  claim every id: Id { result.has(id) == is_on_causal_path(arrows, question, id) }

  before_outcome = upstream(arrows, [question.outcome])
  downstream(arrows, question.cause).filter(id => id != question.cause and before_outcome.has(id))
}

pub fn distorting(study: Study, question: Question) -> List<Id> {
  claim every id: Id {
    result.has(id) == (study.is_selected(id) and distorts(study.arrows.all, question, id))
  }

  steps = on_causal_paths(study.arrows.all, question)
  affected = downstream_of_all(study.arrows.all, steps.keys())
  prove every id: Id {
    steps.keys().has(id) == is_on_causal_path(study.arrows.all, question, id)
  }

  prove every id: Id {
    if affected.has(id) { distorts(study.arrows.all, question, id) }
  }

  prove every id: Id {
    if distorts(study.arrows.all, question, id) { affected.has(id) }
  }

  study.selections().filter(id => affected.has(id))
}
