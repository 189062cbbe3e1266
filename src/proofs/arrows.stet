// Lemmas about chains of arrows.
part of arrows

proof fn chain_leads(arrows: [Arrow], chain: Chain, from: Id, to: Id) {
  require runs(arrows, chain.ids, from, to)
  claim leads_to(arrows, from, to)
}

pub proof fn leads_to_itself(arrows: [Arrow], id: Id) {
  claim leads_to(arrows, id, id)

  chain_leads(arrows, Chain { ids: [id] }, id, id)
}

pub proof fn leads_along(arrows: [Arrow], arrow: Arrow) {
  require arrows.has(arrow)
  claim leads_to(arrows, arrow.from, arrow.to)

  chain_leads(arrows, Chain { ids: [arrow.from, arrow.to] }, arrow.from, arrow.to)
}

proof fn chains_join(arrows: [Arrow], first: [Id], second: [Id], from: Id, via: Id, to: Id) {
  require runs(arrows, first, from, via), runs(arrows, second, via, to)
  claim leads_to(arrows, from, to)

  chain_leads(arrows, Chain { ids: first + second[1..] }, from, to)
}

pub proof fn leads_through(arrows: [Arrow], from: Id, via: Id, to: Id) {
  require leads_to(arrows, from, via), leads_to(arrows, via, to)
  claim leads_to(arrows, from, to)
  prove every first: Chain {
    if runs(arrows, first.ids, from, via) { leads_to(arrows, from, to) }
  } by {
    prove every second: Chain {
      if runs(arrows, second.ids, via, to) { leads_to(arrows, from, to) }
    } by {
      chains_join(arrows, first.ids, second.ids, from, via, to)
    }
  }
}

proof fn leads_back(arrows: [Arrow], arrow: Arrow, ends: [Id]) {
  require arrows.has(arrow), leads_to_any(arrows, arrow.to, ends)
  claim leads_to_any(arrows, arrow.from, ends)

  leads_along(arrows, arrow)
  prove every end in ends {
    if leads_to(arrows, arrow.to, end) { leads_to(arrows, arrow.from, end) }
  } by {
    leads_through(arrows, arrow.from, arrow.to, end)
  }
}

proof fn leads_on(arrows: [Arrow], starts: [Id], arrow: Arrow) {
  require arrows.has(arrow), any_leads_to(arrows, starts, arrow.from)
  claim any_leads_to(arrows, starts, arrow.to)

  leads_along(arrows, arrow)
  prove every start in starts {
    if leads_to(arrows, start, arrow.from) { leads_to(arrows, start, arrow.to) }
  } by {
    leads_through(arrows, start, arrow.from, arrow.to)
  }
}

proof fn fewer_make_no_cycle(more: [Arrow], fewer: [Arrow]) {
  require has_no_cycle(more), every arrow in fewer { more.has(arrow) }
  claim has_no_cycle(fewer)
}

// A chain either does without the new arrow, or has a part before it and a part after it that do.
spec fn leads_with(arrows: [Arrow], added: Arrow, from: Id, to: Id) -> Bool {
  leads_to(arrows, from, to)
    or (leads_to(arrows, from, added.from) and leads_to(arrows, added.to, to))
}

proof fn chain_splits(arrows: [Arrow], added: Arrow, ids: [Id], at: Int) {
  require is_chain(arrows + [added], ids), 0 <= at < ids.size
  claim leads_with(arrows, added, ids[0], ids[at])

  leads_to_itself(arrows, ids[at])
  if at == 0 { return }
  chain_splits(arrows, added, ids, at - 1)
  step = Arrow { from: ids[at - 1], to: ids[at] }
  if step != added {
    leads_along(arrows, step)
    if leads_to(arrows, ids[0], step.from) { leads_through(arrows, ids[0], step.from, step.to) }
  }
}

proof fn lead_splits(arrows: [Arrow], added: Arrow, from: Id, to: Id) {
  require leads_to(arrows + [added], from, to)
  claim leads_with(arrows, added, from, to)
  prove every chain: Chain {
    if runs(arrows + [added], chain.ids, from, to) { leads_with(arrows, added, from, to) }
  } by {
    chain_splits(arrows, added, chain.ids, chain.ids.size - 1)
  }
}

proof fn adding_makes_no_cycle(arrows: [Arrow], added: Arrow) {
  require has_no_cycle(arrows), not leads_to(arrows, added.to, added.from)
  claim has_no_cycle(arrows + [added])
  prove every arrow in arrows + [added] {
    not leads_to(arrows + [added], arrow.to, arrow.from)
  } by {
    if leads_to(arrows + [added], arrow.to, arrow.from) {
      lead_splits(arrows, added, arrow.to, arrow.from)
      if arrow != added {
        leads_along(arrows, arrow)
        leads_through(arrows, added.to, arrow.from, arrow.to)
      }
    }
  }
}
