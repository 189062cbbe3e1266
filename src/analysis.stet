// All that the program works out about a study's question.
import ./arrows { Id, downstream, leads_to }
import ./distortion { distorts }
import ./flow
import ./listing { Listing }
import ./separation { Gates, closes_every_misleading_path, is_path }
import ./study { Question, Study }
import ./suggest { Suggestions }

pub type Verdict =
  | misled
  // No misleading path was found open, but a selection distorts the effect itself.
  | distorted
  // No misleading path was found open, but holding a consequence of the cause can bias the answer
  // without one.
  | holds_consequence
  | clear

pub data Analysis {
  question: Question,
  gates: Gates,
  listing: Listing,
  suggestions: Suggestions,
  // No set is suggested, but one would be if the selected variables were plain measured ones.
  is_selection_obstacle: Bool,
  held_consequences: List<Id>,
  distorting: List<Id>,
  verdict: Verdict,
}

// Returns none until the study has both a cause and an outcome.
pub fn analyze(study: Study) -> Analysis? {
  claim (result is none) == (study.cause is none or study.outcome is none)
  claim if result is some(found) {
    study.cause == found.question.cause
      and study.outcome == found.question.outcome
      and found.gates.arrows.all == study.arrows.all
      and found.gates.conditioned == study.held() + study.selections()
      and every trail in found.listing.trails {
        is_path(study.arrows.all, found.question, trail.ids)
          and trail.kind == found.gates.kind(trail.ids)
      }
      and found.listing.trails.all_distinct(trail => trail.ids)
      and every set in found.suggestions.sets { suggest.is_sound(study, found.question, set.ids) }
  }

  claim if result is some(found) and found.verdict is :clear {
    closes_every_misleading_path(study.arrows.all, found.gates.conditioned, found.question)
      and every id in study.held() { not leads_to(study.arrows.all, found.question.cause, id) }
      and every id in study.selections() { not distorts(study.arrows.all, found.question, id) }
  }

  // A "Keep" set has all that's held, and no "Hold only" set is lost.
  claim if result is some(found) {
    every set in found.suggestions.sets {
      if set.kind is :keep {
        every id in study.held() { set.ids.has(id) }
      }
    }
  }

  claim if result is some(found) {
    every ids in suggest.hold_only_sets(study, found.question).sets {
      found.suggestions.sets.any(set => set.ids == ids)
    }
  }

  // The warning about held consequences names them all, and no other variable.
  claim if result is some(found) {
    every id: Id {
      found.held_consequences.has(id)
        == (study.is_held(id) and leads_to(study.arrows.all, found.question.cause, id))
    }
  }

  // So does the warning about distortion.
  claim if result is some(found) {
    every id: Id {
      found.distorting.has(id)
        == (study.is_selected(id) and distorts(study.arrows.all, found.question, id))
    }
  }

  question = try study.question()
  gates = Gates.new(study.arrows, study.held() + study.selections())
  listed = listing.list_paths(gates, question)
  consequences = downstream(study.arrows.all, question.cause)
  held_consequences = study.held().filter(id => consequences.has(id))
  distorting = distortion.distorting(study, question)
  verdict: Verdict = if held_consequences.is_empty() and distorting.is_empty() {
    if flow.is_sealed(gates, question) { :clear } else { :misled }
  } else if listed.trails.any(trail => trail.kind is :misleading_open) {
    :misled
  } else {
    if distorting.is_empty() { :holds_consequence } else { :distorted }
  }

  suggestions = suggest.suggestions(study, question)
  is_selection_obstacle = suggestions.sets.is_empty()
    and not study.selections().is_empty()
    and not suggest.hold_only_sets(study.without_selections(), question, limit: 1).sets.is_empty()
  Analysis {
    question,
    gates,
    listing: listed,
    suggestions,
    is_selection_obstacle,
    held_consequences,
    distorting,
    verdict,
  }
}
