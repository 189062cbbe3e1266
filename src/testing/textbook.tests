// A slow, plain model of d-separation, to compare the program with. It reads a study's fields, and
// uses none of the program's reasoning.
import ../arrows { Arrow, Id }
import ../study { Status, Study }

fn points(study: Study, from: Id, to: Id) -> Bool { study.arrows.all.has(Arrow { from, to }) }

pub fn leads(study: Study, from: Id, to: Id) -> Bool {
  from == to or study.arrows.all.any(arrow => arrow.from == from and leads(study, arrow.to, to))
}

fn paths_from(study: Study, start: List<Id>) -> List<List<Id>> {
  last = start[start.size - 1]
  if study.outcome == last { return [start] }
  study.variables.keys()
    .filter(
      next => not start.has(next) and (points(study, last, next) or points(study, next, last))
    )
    .flat_map(next => paths_from(study, start + [next]))
}

pub fn all_paths(study: Study) -> List<List<Id>> {
  paths_from(study, [study.cause else panic("there's no cause")])
}

pub fn is_causal(study: Study, path: [Id]) -> Bool {
  every at in 1..path.size { points(study, path[at - 1], path[at]) }
}

// The study's selections are in place, whatever is held.
pub fn is_open(study: Study, held: [Id], path: [Id]) -> Bool {
  conditioned = selected(study) + held
  for at in 1..path.size - 1 {
    if points(study, path[at - 1], path[at]) and points(study, path[at + 1], path[at]) {
      if not conditioned.any(id => leads(study, path[at], id)) { return false }
    } else if conditioned.has(path[at]) {
      return false
    }
  }

  true
}

pub fn misleads(study: Study, held: [Id]) -> Bool {
  all_paths(study).any(path => not is_causal(study, path) and is_open(study, held, path))
}

pub fn is_consequence(study: Study, id: Id) -> Bool {
  leads(study, study.cause else panic("there's no cause"), id)
}

fn with_status(study: Study, status: Status) -> List<Id> {
  study.variables.keys().filter(id => study.variables[id].status == status)
}

pub fn selected(study: Study) -> List<Id> { with_status(study, :selected) }

// Takes the variables on causal paths, including the outcome but not the cause, and returns the
// selected variables that are one of those or a consequence of one.
pub fn distorting(study: Study) -> List<Id> {
  steps = all_paths(study).filter(path => is_causal(study, path)).flat_map(path => copy path[1..])
  selected(study).filter(id => steps.any(step => leads(study, step, id)))
}

fn subsets(ids: [Id]) -> List<List<Id>> {
  last = ids.last() else return [[]]
  without = subsets(ids[..ids.size - 1])
  without + without.map(set => set + [last])
}

// Tries every set that may be held, and returns those that work.
fn working_sets(study: Study) -> List<List<Id>> {
  if not distorting(study).is_empty() { return [] }
  allowed = study.variables.keys().filter(id => {
    study.variables[id].status is not :unmeasured | :selected
      and study.outcome != id
      and not is_consequence(study, id)
  })

  subsets(allowed).filter(set => not misleads(study, set))
}

// Returns the sets that work and have nothing to spare.
pub fn hold_only_sets(study: Study) -> List<List<Id>> {
  working = working_sets(study)
  working.filter(set => {
    not working.any(other => other.size < set.size and other.all(id => set.has(id)))
  })
}

// Returns the smallest set that works and has all that's held. A tie goes to the earlier variables.
pub fn keep_set(study: Study) -> List<Id>? {
  working_sets(study)
    .filter(set => with_status(study, :held).all(id => set.has(id)))
    .min_by(set => (set.size, copy set))
}

// Returns all that's suggested, with the set that keeps what's held first and the rest in any
// order.
pub fn suggestions(study: Study) -> List<List<Id>> {
  hold_only = hold_only_sets(study)
  if with_status(study, :held).is_empty() { return hold_only }
  keeping = keep_set(study) else return hold_only
  Set.of([keeping] + hold_only).into_list()
}

pub fn is_selection_obstacle(study: Study) -> Bool {
  var plain = copy study
  for id in selected(study) { plain.set_status(id, :measured) }
  hold_only_sets(study).is_empty() and not hold_only_sets(plain).is_empty()
}

// Returns the name of the verdict's case.
pub fn verdict(study: Study) -> Str {
  held = with_status(study, :held)
  if misleads(study, held) { return "misled" }
  if not distorting(study).is_empty() { return "distorted" }
  if held.any(id => is_consequence(study, id)) { "holds_consequence" } else { "clear" }
}

fn uses_arrow(path: [Id], arrow: Arrow) -> Bool {
  any at in 1..path.size {
    (path[at - 1], path[at]) == (arrow.from, arrow.to)
      or (path[at], path[at - 1]) == (arrow.from, arrow.to)
  }
}

// What decides an arrow's color, from least to most important.
pub type Role = on_no_path | on_closed_paths | on_open_causal | on_open_misleading

pub fn role(study: Study, paths: [List<Id>], arrow: Arrow) -> Role {
  through = paths.filter(path => uses_arrow(path, arrow))
  open = through.filter(path => is_open(study, study.held(), path))
  if open.any(path => not is_causal(study, path)) { return :on_open_misleading }
  if not open.is_empty() { return :on_open_causal }
  if through.is_empty() { :on_no_path } else { :on_closed_paths }
}
