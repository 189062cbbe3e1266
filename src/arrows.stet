// The arrows of a diagram, which never form a cycle, and what leads to what along them.
part proofs/arrows

// Names a variable.
pub type Id = distinct Int

pub data Arrow { from: Id, to: Id }

pub spec data Chain { ids: List<Id> }

// A chain has one or more variables, each with an arrow to the next.
pub spec fn is_chain(arrows: [Arrow], ids: [Id]) -> Bool {
  ids.size > 0 and every i in 1..ids.size { arrows.has(Arrow { from: ids[i - 1], to: ids[i] }) }
}

pub spec fn runs(arrows: [Arrow], ids: [Id], from: Id, to: Id) -> Bool {
  is_chain(arrows, ids) and ids[0] == from and ids[ids.size - 1] == to
}

// Says that `to` is `from` itself, or a consequence of it.
pub spec fn leads_to(arrows: [Arrow], from: Id, to: Id) -> Bool {
  any chain: Chain { runs(arrows, chain.ids, from, to) }
}

pub spec fn leads_to_any(arrows: [Arrow], from: Id, ends: [Id]) -> Bool {
  any end in ends { leads_to(arrows, from, end) }
}

pub spec fn any_leads_to(arrows: [Arrow], starts: [Id], to: Id) -> Bool {
  any start in starts { leads_to(arrows, start, to) }
}

pub spec fn has_no_cycle(arrows: [Arrow]) -> Bool {
  every arrow in arrows { not leads_to(arrows, arrow.to, arrow.from) }
}

// Returns `start` and all of its consequences.
pub fn downstream(arrows: [Arrow], start: Id) -> Set<Id> {
  claim every id: Id { result.has(id) == leads_to(arrows, start, id) }

  downstream_of_all(arrows, [start])
}

// Returns `starts` and all of their consequences.
pub fn downstream_of_all(arrows: [Arrow], starts: [Id]) -> Set<Id> {
  claim every id: Id { result.has(id) == any_leads_to(arrows, starts, id) }

  var found = Set.of(starts)
  prove every start in starts { any_leads_to(arrows, starts, start) } by {
    leads_to_itself(arrows, start)
  }

  loop {
    invariant every start in starts { found.has(start) }
    invariant every id in found { any_leads_to(arrows, starts, id) }

    fresh = arrows.filter(arrow => found.has(arrow.from) and not found.has(arrow.to))
    if fresh.is_empty() { return found }

    prove every arrow in fresh { any_leads_to(arrows, starts, arrow.to) } by {
      leads_on(arrows, starts, arrow)
    }

    found.extend(fresh.map(arrow => arrow.to))
  }
}

// Returns `ends` and all that leads to one of them.
pub fn upstream(arrows: [Arrow], ends: [Id]) -> Set<Id> {
  claim every id: Id { result.has(id) == leads_to_any(arrows, id, ends) }
  claim every end in ends { result.has(end) }
  claim every arrow in arrows {
    if result.has(arrow.to) { result.has(arrow.from) }
  }

  var found = Set.of(ends)
  prove every end in ends { leads_to_any(arrows, end, ends) } by { leads_to_itself(arrows, end) }
  loop {
    invariant every end in ends { found.has(end) }
    invariant every id in found { leads_to_any(arrows, id, ends) }

    fresh = arrows.filter(arrow => found.has(arrow.to) and not found.has(arrow.from))
    if fresh.is_empty() { return found }

    prove every arrow in fresh { leads_to_any(arrows, arrow.from, ends) } by {
      leads_back(arrows, arrow, ends)
    }

    found.extend(fresh.map(arrow => arrow.from))
  }
}

pub type Arrows { pub readonly all: List<Arrow> = [] }
  claim has_no_cycle(@all)

pub fn Arrows.new() -> Arrows { Arrows {} }

// Returns false, and changes nothing, if the arrow would make a cycle.
pub fn Arrows.add(edit self, arrow: Arrow) -> Bool {
  claim result == not leads_to(old @all, arrow.to, arrow.from)
  claim @all == if result and not (old @all).has(arrow) { old @all + [arrow] } else { old @all }

  if downstream(@all, arrow.to).has(arrow.from) { return false }
  proof adding_makes_no_cycle(@all, arrow)
  if not @all.has(arrow) { @all.push(arrow) }
  true
}

pub fn Arrows.remove(edit self, unwanted: Arrow) {
  claim @all == (old @all).filter(arrow => arrow != unwanted)

  @all.retain(arrow => arrow != unwanted)
  proof fewer_make_no_cycle(old @all, @all)
}

// Removes every arrow into or out of a variable.
pub fn Arrows.detach(edit self, id: Id) {
  claim @all == (old @all).filter(arrow => arrow.from != id and arrow.to != id)

  @all.retain(arrow => arrow.from != id and arrow.to != id)
  proof fewer_make_no_cycle(old @all, @all)
}
