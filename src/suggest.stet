// Suggests sets of variables to hold fixed. Each is a cut in the diagram's moral graph.
import graph
import ./arrows {
  Arrow, Id, downstream, has_no_cycle, is_chain, leads_along, leads_through, leads_to, leads_to_any,
  leads_to_itself, upstream,
}
import ./distortion { distorts, is_on_causal_path }
import ./separation { closes, closes_every_misleading_path, is_along, is_closed, is_path }
import ./study { Question, Study }

part proofs/suggest

// The number of sets can double with each variable, so the search stops after this many.
pub const max_sets = 50

// These are the screen's "Keep" and "Hold only" sets.
pub type SetKind =
  // It has all that's held now, needed or not, and the smallest addition that was found.
  | keep
  // It ignores what's held now, and nothing can be left out of it.
  | hold_only

// `ids` is what to hold besides the selections.
pub data SuggestedSet { kind: SetKind, ids: List<Id> }

// If no set would do, or a selection distorts the effect, there's none. `has_all` is false if there
// may be more "Hold only" sets.
pub data Suggestions { sets: List<SuggestedSet>, has_all: Bool }

pub fn Suggestions.has_keep_set(self) -> Bool { @sets.any(set => set.kind is :keep) }

// What a search found, smallest first. If there's no need to hold anything, there's one set, which
// is empty.
pub data Search { sets: List<List<Id>> = [], has_all: Bool = true }

pub spec fn is_fit_to_hold(study: Study, question: Question, id: Id) -> Bool {
  study.variables.has(id)
    and study.variables[id].status is :measured | :held
    and id != question.outcome
    and not leads_to(study.arrows.all, question.cause, id)
}

pub spec fn is_sound(study: Study, question: Question, set: [Id]) -> Bool {
  closes_every_misleading_path(study.arrows.all, set + study.selections(), question)
    and every id in set { is_fit_to_hold(study, question, id) }
}

// Returns the variables that may be suggested.
pub fn candidates(study: Study, question: Question) -> Set<Id> {
  claim every id: Id { result.has(id) == is_fit_to_hold(study, question, id) }

  consequences = downstream(study.arrows.all, question.cause)
  Set.of(study.variables.keys()).filter(id => {
    study.is_measured(id)
      and not study.is_selected(id)
      and id != question.outcome
      and not consequences.has(id)
  })
}

// Returns the "Keep" set, if something is held and all of it can be kept, and then the "Hold only"
// sets.
pub fn suggestions(study: Study, question: Question) -> Suggestions {
  proved require not study.is_selected(question.cause), not study.is_selected(question.outcome)
  claim every set in result.sets { is_sound(study, question, set.ids) }
  claim result.sets.is_empty() or are_harmless(study.arrows.all, question, study.selections())
  claim every at, set in result.sets {
    if set.kind is :keep {
      at == 0 and every id in study.held() { set.ids.has(id) }
    }
  }

  // Keeping what's held costs no other set, and with nothing held it changes nothing.
  claim every ids in hold_only_sets(study, question).sets { result.sets.any(set => set.ids == ids) }
  claim if study.held().is_empty() {
    result.sets == as_hold_only(hold_only_sets(study, question).sets)
      and result.has_all == hold_only_sets(study, question).has_all
  }

  claim never panics

  search = hold_only_sets(study, question)
  may_keep = not study.held().is_empty() and not search.sets.is_empty()
  sets = if may_keep and keep_set(study, question) is some(ids) {
    [SuggestedSet { kind: :keep, ids }] + as_hold_only(search.sets.filter(other => other != ids))
  } else {
    as_hold_only(search.sets)
  }

  Suggestions { sets, has_all: search.has_all }
}

fn as_hold_only(sets: [List<Id>]) -> List<SuggestedSet> {
  claim result.size == sets.size
  claim every at, set in result { set.kind is :hold_only and set.ids == sets[at] }

  sets.map(ids => SuggestedSet { kind: :hold_only, ids })
}

// Searches for the sets that have nothing to spare, whatever is held now.
pub fn hold_only_sets(study: Study, question: Question, limit: Size = max_sets) -> Search {
  proved require not study.is_selected(question.cause), not study.is_selected(question.outcome)
  claim every set in result.sets { is_sound(study, question, set) }
  claim result.sets.is_empty() or are_harmless(study.arrows.all, question, study.selections())
  claim never panics

  if not distortion.distorting(study, question).is_empty() { return Search {} }
  allowed = candidates(study, question)
  MoralGraph.new(study, question, study.selections(), allowed).separators(limit)
}

// Returns what's held now, and the smallest addition that's found to close every misleading path.
// There's none if a consequence of the cause is held, as no set may have one, or if what's held
// opens a path that nothing can close.
fn keep_set(study: Study, question: Question) -> List<Id>? {
  proved require are_harmless(study.arrows.all, question, study.selections())
  claim if result is some(set) {
    is_sound(study, question, set) and every id in study.held() { set.has(id) }
  }

  claim never panics

  (held, allowed) = (study.held(), candidates(study, question))
  if not held.all(id => allowed.has(id)) { return none }
  prove are_harmless(study.arrows.all, question, held) by {
    fit_are_harmless(study, question, held)
  }

  conditioned = held + study.selections()
  additions = MoralGraph.new(study, question, conditioned, allowed).separators(max_sets)
  added = try additions.sets.first()
  set = (held + added).sorted()
  prove every id: Id { set.has(id) == (study.held().has(id) or added.has(id)) }
  proof order_is_irrelevant(
    study.arrows.all,
    question,
    added + conditioned,
    set + study.selections(),
  )
  set
}

// The diagram without the first arrow of each causal path, cut down to what leads to the cause, the
// outcome or one of `conditioned`, with a link for each arrow and one between any two causes of the
// same variable. `conditioned` has the selections and any held variables that are to be kept. They
// are always part of the cut, so they get no links. Some of `allowed` close every misleading path,
// together with them, just when they cut the cause off from the outcome here (Lauritzen and others,
// 1990; van der Zander and others, 2014).
type MoralGraph {
  arrows: ProofOnly<List<Arrow>>,
  conditioned: ProofOnly<List<Id>>,
  links: Map<Id, Set<Id>>,
  question: Question,
  allowed: Set<Id>,
}
  claim has_no_cycle(@arrows) and has_moral_links(@arrows, @question, @conditioned, @links)
  claim are_harmless(@arrows, @question, @conditioned)
  claim every id in @allowed {
    id != @question.outcome and not leads_to(@arrows, @question.cause, id)
  }

spec fn MoralGraph.is_sound(self, set: [Id]) -> Bool {
  closes_every_misleading_path(@arrows, set + @conditioned, @question)
    and every id in set { @allowed.has(id) and @links.has(id) }
}

fn MoralGraph.new(
  study: Study,
  question: Question,
  conditioned: [Id],
  allowed: Set<Id>,
) -> MoralGraph {
  proved require every id in allowed { is_fit_to_hold(study, question, id) }
  proved require are_harmless(study.arrows.all, question, conditioned)
  claim result.arrows == study.arrows.all and result.question == question
  claim result.conditioned == conditioned
  claim identical(result.allowed, allowed)

  before_outcome = upstream(study.arrows.all, [question.outcome])
  kept = study.arrows.all.filter(
    arrow => arrow.from != question.cause or not before_outcome.has(arrow.to)
  )
  ids = upstream(kept, copy conditioned + [question.cause, question.outcome])
  prove kept
    == study.arrows.all.filter(arrow => not starts_causal_path(study.arrows.all, question, arrow))
  var links = Map.of_pairs(ids.map(id => (id, Set<Id>())))
  prove ids.has(question.cause) and ids.has(question.outcome)
  prove every id in conditioned { ids.has(id) }
  prove every arrow in study.arrows.all {
    if ids.has(arrow.to) { ids.has(arrow.from) }
  }

  for child in ids {
    invariant every id: Id { links.has(id) == ids.has(id) }
    invariant is_symmetric(links)
    invariant every done in ids {
      _rest.has(done) or links_family(kept, conditioned, links, done)
    }

    link_family(edit links, kept, conditioned, child)
  }

  MoralGraph {
    arrows: proof_only(study.arrows.all),
    conditioned: proof_only(conditioned),
    links,
    question,
    allowed,
  }
}

fn link_family(edit links: Map<Id, Set<Id>>, kept: [Arrow], conditioned: [Id], child: Id) {
  proved require links.has(child),
    every arrow in kept {
      if arrow.to == child { links.has(arrow.from) }
    }

  proved require is_symmetric(links)
  claim every id: Id { links.has(id) == (old links).has(id) }
  claim is_symmetric(links) and links_family(kept, conditioned, links, child)
  claim every a: Id {
    every b: Id {
      if are_linked(old links, a, b) { are_linked(links, a, b) }
    }
  }

  family = kept.filter(arrow => arrow.to == child).map(arrow => arrow.from) + [child]
  prove every arrow in kept {
    if arrow.to == child { family.has(arrow.from) }
  }

  prove every id in family { links.has(id) }
  free = family.filter(id => not conditioned.has(id))
  prove every id: Id { free.has(id) == (family.has(id) and not conditioned.has(id)) }

  link_all(edit links, free)
}

fn link_all(edit links: Map<Id, Set<Id>>, family: [Id]) {
  proved require every member in family { links.has(member) }
  claim every id: Id { links.has(id) == (old links).has(id) }
  claim every a: Id {
    every b: Id {
      are_linked(links, a, b) == (are_linked(old links, a, b) or (family.has(a) and family.has(b)))
    }
  }

  for at, member in family {
    invariant every id: Id { links.has(id) == (old links).has(id) }
    invariant every a: Id {
      every b: Id {
        are_linked(links, a, b)
          == (are_linked(old links, a, b) or (family[..at].has(a) and family.has(b)))
      }
    }

    links[member].extend(family)
  }
}

// Returns what's linked to `starts` without going into `fence`.
fn MoralGraph.region(self, starts: [Id], fence: Set<Id>) -> Set<Id> {
  proved require every start in starts { @links.has(start) }
  claim every start in starts { result.has(start) }
  claim every id in result { @links.has(id) }
  claim every id in result {
    every next: Id {
      if are_linked(@links, id, next) { result.has(next) or fence.has(next) }
    }
  }

  claim is_grown_from(@links, starts, fence, result.keys())

  graph.reachable(starts, id => @neighbors(id, fence))
}

fn MoralGraph.neighbors(self, id: Id, fence: Set<Id>) -> List<Id> {
  proved require @links.has(id)
  claim every next in result { @links.has(next) }
  claim every next: Id {
    result.has(next) == (are_linked(@links, id, next) and not fence.has(next))
  }

  @links[id].keys().filter(next => not fence.has(next))
}

fn MoralGraph.border(self, region: Set<Id>) -> Set<Id> {
  proved require every id in region { @links.has(id) }
  claim every id: Id {
    result.has(id) == (not region.has(id) and any inner in region { are_linked(@links, inner, id) })
  }

  var linked = Set<Id>()
  for id in region {
    invariant every next in linked {
      any inner in region { are_linked(@links, inner, next) }
    }

    invariant every inner in region {
      every next: Id {
        if not _rest.has(inner) and are_linked(@links, inner, next) { linked.has(next) }
      }
    }

    linked.add_all(@links[id])
  }

  linked.difference(region)
}

// Returns the separator that's nearest to `side`, which is the cause and some of what's around it.
fn MoralGraph.separator_beyond(self, side: [Id]) -> List<Id>? {
  proved require side.has(@question.cause) and every id in side { @links.has(id) }
  claim if result is some(set) { @is_sound(set) }

  near = @region(side, @allowed)
  if near.has(@question.outcome) { return none }
  fence = @border(near)
  far = @region([@question.outcome], fence)
  border = @border(far)
  set = border.keys().sorted()
  prove every at in 0..far.size { not near.has(far.keys()[at]) } by {
    stays_outside(@links, @question.outcome, near, fence, far.keys(), at)
  }

  prove every id in far { not near.has(id) }
  prove every id: Id { set.has(id) == border.has(id) }
  prove every id in set { fence.has(id) }
  prove every id in set { @allowed.has(id) }
  proof cut_closes_every_path(@arrows, @question, @conditioned, @links, far, set)
  set
}

// Every separator can be reached from the one that's nearest the cause, by pushing past one
// variable at a time (Kloks and Kratsch, 1998). The smallest so far is pushed first.
fn MoralGraph.separators(self, limit: Size) -> Search {
  claim every set in result.sets { @is_sound(set) }

  first = @separator_beyond([@question.cause]) else return Search {}
  var seen = Set<List<Id>>(), waiting = Heap<List<Id>>(), pushed = 0
  seen.add(first)
  waiting.push(first, comes_first)
  while pushed < limit and waiting.pop(comes_first) is some(set) {
    invariant every found in seen { @is_sound(found) }
    invariant every found in waiting.items() { seen.has(found) }

    pushed += 1
    side = @region([@question.cause], Set.of(set)).into_list()
    for id in set {
      invariant every found in seen { @is_sound(found) }
      invariant every found in waiting.items() { seen.has(found) }

      next = @separator_beyond(copy side + [id]) else continue
      if seen.add(next) { waiting.push(next, comes_first) }
    }
  }

  var sets = seen.into_list()
  sets.sort_with(comes_first)
  sets.truncate(limit)
  Search { sets, has_all: waiting.is_empty() }
}

fn comes_first(a: List<Id>, b: List<Id>) -> Bool {
  if a.size == b.size { a < b } else { a.size < b.size }
}
