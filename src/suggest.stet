// Suggests sets of variables to hold fixed. A search proposes each set, and a proved check decides.
import graph
import ./arrows { Id, downstream, leads_to, upstream }
import ./flow
import ./separation { Gates, closes_every_misleading_path }
import ./study { Question, Study }

// The number of sets can double with each variable, so the search stops after this many.
pub const usual_limit = 50

// Nothing can be left out of any of these sets, and the smaller ones come first. If there's no need
// to hold anything, there's one set, which is empty. If no set would do, there's none.
pub data Suggestions { sets: List<List<Id>> = [], has_all: Bool = true }

pub spec fn is_fit_to_hold(study: Study, question: Question, id: Id) -> Bool {
  study.variables.has(id)
    and study.variables[id].status != :unmeasured
    and id != question.outcome
    and not leads_to(study.arrows.all, question.cause, id)
}

pub spec fn is_sound(study: Study, question: Question, set: [Id]) -> Bool {
  closes_every_misleading_path(study.arrows.all, set, question)
    and every id in set { is_fit_to_hold(study, question, id) }
}

// Returns the variables that may be suggested.
pub fn candidates(study: Study, question: Question) -> Set<Id> {
  claim every id: Id { result.has(id) == is_fit_to_hold(study, question, id) }

  consequences = downstream(study.arrows.all, question.cause)
  Set.of(study.variables.keys()).filter(id => {
    study.is_measured(id) and id != question.outcome and not consequences.has(id)
  })
}

pub fn suggest(study: Study, question: Question, limit: Size = usual_limit) -> Suggestions {
  claim every set in result.sets { is_sound(study, question, set) }

  allowed = candidates(study, question)
  proposed = MoralGraph.new(study, question, allowed).separators(limit)
  for set in proposed.sets {
    if not (set.all(id => allowed.has(id))
        and flow.is_sealed(Gates.new(study.arrows, set), question)) {
      panic("the search proposed a set that isn't sound")
    }
  }

  proposed
}

// The diagram without the arrows out of the cause, cut down to what leads to the cause or the
// outcome, with a link for each arrow and one between any two causes of the same variable. Some of
// `allowed` close every misleading path just when they cut the cause off from the outcome here
// (Lauritzen and others, 1990).
type MoralGraph { links: Map<Id, Set<Id>>, question: Question, allowed: Set<Id> }

fn MoralGraph.new(study: Study, question: Question, allowed: Set<Id>) -> MoralGraph {
  kept = study.arrows.all.filter(arrow => arrow.from != question.cause)
  ids = upstream(kept, [question.cause, question.outcome])
  var links = Map.of_pairs(ids.map(id => (id, Set<Id>())))
  for child in ids {
    family = kept.filter(arrow => arrow.to == child).map(arrow => arrow.from) + [child]
    for member in family { links[member].extend(family) }
  }

  MoralGraph { links, question, allowed }
}

// Returns what's linked to `starts` by way of variables that pass the test.
fn MoralGraph.region(self, starts: [Id], can_enter: fn(Id) -> Bool) -> Set<Id> {
  graph.reachable(starts, id => @links[id].keys().filter(next => can_enter(next)))
}

fn MoralGraph.border(self, region: Set<Id>) -> Set<Id> {
  var linked = Set<Id>()
  for id in region { linked.add_all(@links[id]) }
  linked.difference(region)
}

// Returns the separator that's nearest to `side`, which is the cause and some of what's around it.
fn MoralGraph.separator_beyond(self, side: [Id]) -> List<Id>? {
  near = @region(side, id => not @allowed.has(id))
  if near.has(@question.outcome) { return none }
  fence = @border(near)
  far = @region([@question.outcome], id => not fence.has(id))
  @border(far).into_list().sorted()
}

// Every separator can be reached from the one that's nearest the cause, by pushing past one
// variable at a time (Kloks and Kratsch, 1998). The smallest so far is pushed first.
fn MoralGraph.separators(self, limit: Size) -> Suggestions {
  first = @separator_beyond([@question.cause]) else return Suggestions {}
  var seen = Set<List<Id>>(), waiting = Heap<List<Id>>(), pushed = 0
  seen.add(first)
  waiting.push(first, comes_first)
  while pushed < limit and waiting.pop(comes_first) is some(set) {
    pushed += 1
    side = @region([@question.cause], id => not set.has(id)).into_list()
    for id in set {
      next = @separator_beyond(copy side + [id]) else continue
      if seen.add(next) { waiting.push(next, comes_first) }
    }
  }

  var sets = seen.into_list()
  sets.sort_with(comes_first)
  sets.truncate(limit)
  Suggestions { sets, has_all: waiting.is_empty() }
}

fn comes_first(a: List<Id>, b: List<Id>) -> Bool {
  if a.size == b.size { a < b } else { a.size < b.size }
}
