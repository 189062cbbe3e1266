// Lists the paths between the cause and the outcome. Their number can double with each variable, so
// only the shortest are listed.
import graph { Graph }
import ./arrows { Arrow, Id }
import ./flow { Arrival, Step, Visit }
import ./separation { Gates, Kind, are_joined, is_path }
import ./study { Question }

// Paths that are open and misleading, causal paths, and paths of any kind are each searched for up
// to this many, so that the closed ones can't crowd out those that matter.
pub const usual_limit = 100

pub data Trail { ids: List<Id>, kind: Kind }

pub data Listing {
  trails: List<Trail> = [],  // The kinds are in the order of their table, each shortest first.
  has_all_open_misleading: Bool = true,
  has_all: Bool = true,
}

pub fn list_paths(gates: Gates, question: Question, limit: Size = usual_limit) -> Listing {
  claim every trail in result.trails {
    is_path(gates.arrows.all, question, trail.ids) and trail.kind == gates.kind(trail.ids)
  }

  // No path is listed twice, so none is counted twice.
  claim result.trails.all_distinct(trail => trail.ids)

  steps = flow.all_steps(gates.arrows.all)
  open_steps = steps.filter(step => flow.is_open(gates, question, step))
  arrows: ProofOnly<List<Arrow>> = proof_only(gates.arrows.all)
  open = Maze.new(arrows, open_steps, question, [:along, :against]).shortest_paths(limit)
  causal = Maze.new(arrows, steps, question, [:straight]).shortest_paths(limit)
  any_kind = Maze.new(arrows, steps, question, Arrival.all).shortest_paths(limit)

  paths = Set.of(open.paths + causal.paths + any_kind.paths).into_list()
  var trails = paths.map(ids => Trail { ids, kind: gates.kind(ids) })
  trails.sort_by(trail => (Int(trail.kind), trail.ids.size))
  Listing {
    trails,
    has_all_open_misleading: open.is_complete or any_kind.is_complete,
    has_all: any_kind.is_complete,
  }
}

// Some of the steps that a walk can take, between visits that are numbered from 0 at the cause.
type Maze {
  arrows: ProofOnly<List<Arrow>>,
  question: Question,
  visits: List<Visit>,
  forward: Graph,
  backward: Graph,
  goals: List<Int>,
}
  claim @forward.node_count == @visits.size > 0 and @visits[0].id == @question.cause
  claim every goal in @goals {
    0 <= goal < @visits.size and @visits[goal].id == @question.outcome
  }
  claim every from in 0..@forward.node_count {
    every to in @forward.successors(from) { joins(@arrows, @visits, from, to) }
  }

spec fn joins(arrows: [Arrow], visits: [Visit], from: Int, to: Int) -> Bool {
  0 <= from < visits.size
    and 0 <= to < visits.size
    and are_joined(arrows, visits[from].id, visits[to].id)
}

type Found { paths: List<List<Id>>, is_complete: Bool }

// The start of a path. No path that it grows into has fewer than `least_size` variables.
type Draft { ids: List<Id>, visit: Int, least_size: Int }

// A draft is a path in all but where it ends, and doesn't go on past the outcome.
spec fn Maze.has_draft(self, draft: Draft) -> Bool {
  ids = draft.ids
  ids.size > 0
    and ids[0] == @question.cause
    and 0 <= draft.visit < @visits.size
    and ids[ids.size - 1] == @visits[draft.visit].id
    and every at in 1..ids.size { are_joined(@arrows, ids[at - 1], ids[at]) }
    and every at in 0..ids.size {
      every before in 0..at { ids[before] != ids[at] and ids[before] != @question.outcome }
    }
}

// Between equals the longer goes first, so that one path is finished before the next is begun.
fn comes_first(a: Draft, b: Draft) -> Bool {
  (a.least_size, -a.ids.size, a.visit) < (b.least_size, -b.ids.size, b.visit)
}

// The maze's paths have to reach the outcome in one of the ways in `endings`.
fn Maze.new(
  arrows: ProofOnly<List<Arrow>>,
  steps: [Step],
  question: Question,
  endings: [Arrival],
) -> Maze {
  proved require every step in steps { are_joined(arrows, step.from.id, step.to.id) }
  claim result.arrows == arrows and result.question == question

  var numbers = Map.of_pairs([(flow.start(question), 0)]), edges = List<(Int, Int)>()
  for step in steps {
    invariant numbers.size > 0 and numbers.keys()[0] == flow.start(question)
    invariant every at, entry in numbers.entry_list() { entry.value == at }
    invariant every edge in edges { joins(arrows, numbers.keys(), edge.0, edge.1) }

    if step.from.id == question.outcome { continue }
    from = copy numbers.get_or_insert(step.from, copy numbers.size)
    to = copy numbers.get_or_insert(step.to, copy numbers.size)
    edges.push((from, to))
  }

  forward = Graph.from_edges(numbers.size, edges) else panic("a visit has no number")
  backward = forward.reversed()
  goals = endings.filter_map(arrival => numbers.get(Visit { id: question.outcome, arrival }))
  Maze { arrows, question, visits: numbers.keys(), forward, backward, goals }
}

// Returns the fewest steps from each visit to a goal, without going through a variable in `used`.
fn Maze.distances(self, used: [Id]) -> List<Int?> {
  claim result.size == @visits.size
  claim every at, visit in @visits {
    result[at] is none or visit.id == @question.outcome or not used.has(visit.id)
  }

  used_ids = Set.of(used)
  is_used = @visits.map(visit => used_ids.has(visit.id))
  var distances = List<Int?>.filled(@visits.size, none), queue = Deque<(Int, Int)>()
  for goal in @goals {
    distances[goal] = 0
    queue.push_back((goal, 0))
  }

  while queue.pop_front() is some((visit, distance)) {
    for before in @backward.successors(visit) {
      if distances[before] is not none or is_used[before] { continue }
      distances[before] = distance + 1
      queue.push_back((Int(before), distance + 1))
    }
  }

  distances
}

// A draft is kept only if a walk leads on from it to a goal, so nearly every draft becomes a path.
// The exception is one that has only followed the arrows, whose walk may have to turn back at a
// held or selected consequence of the cause, and cross itself. There can be a great many of those,
// so once they've had their turns, only the first to come along each arrow goes on.
//
// That still finds an open misleading path if there is one. Take the one with the fewest shared
// effects, and of those, the one whose first comes earliest. Its start can be swapped for any draft
// that ends in the same arrow, since if that draft met the rest of the path, the two would make a
// path that turns back less often, or sooner.
fn Maze.shortest_paths(self, limit: Size) -> Found {
  claim every path in result.paths { is_path(@arrows, @question, path) }

  var paths = List<List<Id>>(), drafts = Heap<Draft>(), is_complete = true
  var turns_left = limit * @visits.size, followed = Set<List<Id>>()
  drafts.push(Draft { ids: [@visits[0].id], visit: 0, least_size: 2 }, comes_first)
  while drafts.pop(comes_first) is some(draft) {
    invariant every waiting in drafts.items() { @has_draft(waiting) }

    if @visits[draft.visit].id == @question.outcome {
      if paths.size == limit { return Found { paths, is_complete: false } }
      paths.push(draft.ids)
      continue
    }

    if @visits[draft.visit].arrival is :straight and not followed.add(draft.ids.last_items(2)) {
      if turns_left == 0 {
        is_complete = false
        continue
      }

      turns_left -= 1
    }

    distances = @distances(draft.ids)
    for next in @forward.successors(draft.visit) {
      distance = distances[next] else continue
      ids = draft.ids + [@visits[next].id]
      drafts.push(Draft { least_size: ids.size + distance, ids, visit: Int(next) }, comes_first)
    }
  }

  Found { paths, is_complete }
}
