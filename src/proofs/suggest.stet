// A set that cuts the cause off from the outcome in the moral graph closes every misleading path.
part of suggest

spec fn are_linked(links: Map<Id, Set<Id>>, a: Id, b: Id) -> Bool {
  links.has(a) and links[a].has(b)
}

spec fn is_symmetric(links: Map<Id, Set<Id>>) -> Bool {
  every a: Id {
    every b: Id { are_linked(links, a, b) == are_linked(links, b, a) }
  }
}

// A variable that's conditioned on already needs no links.
spec fn are_tied(conditioned: [Id], links: Map<Id, Set<Id>>, a: Id, b: Id) -> Bool {
  conditioned.has(a) or conditioned.has(b) or are_linked(links, a, b)
}

// Each direct cause of `child` is linked to it, and to its other direct causes.
spec fn links_family(kept: [Arrow], conditioned: [Id], links: Map<Id, Set<Id>>, child: Id) -> Bool {
  every arrow in kept {
    if arrow.to == child {
      are_tied(conditioned, links, arrow.from, child) and every other in kept {
        if other.to == child { are_tied(conditioned, links, arrow.from, other.from) }
      }
    }
  }
}

spec fn starts_causal_path(arrows: [Arrow], question: Question, arrow: Arrow) -> Bool {
  arrow.from == question.cause and leads_to(arrows, arrow.to, question.outcome)
}

// None of these is the cause or the outcome, or distorts the effect.
spec fn are_harmless(arrows: [Arrow], question: Question, ids: [Id]) -> Bool {
  every id in ids {
    id != question.cause and id != question.outcome and not distorts(arrows, question, id)
  }
}

proof fn fit_are_harmless(study: Study, question: Question, ids: [Id]) {
  require every id in ids { is_fit_to_hold(study, question, id) }
  claim are_harmless(study.arrows.all, question, ids)

  leads_to_itself(study.arrows.all, question.cause)
  prove every id in ids {
    every step: Id {
      not (is_on_causal_path(study.arrows.all, question, step)
        and leads_to(study.arrows.all, step, id))
    }
  } by {
    if is_on_causal_path(study.arrows.all, question, step)
        and leads_to(study.arrows.all, step, id) {
      leads_through(study.arrows.all, question.cause, step, id)
    }
  }
}

spec fn has_moral_links(
  arrows: [Arrow],
  question: Question,
  conditioned: [Id],
  links: Map<Id, Set<Id>>,
) -> Bool {
  links.has(question.cause)
    and links.has(question.outcome)
    and every id in conditioned { links.has(id) }
    and every arrow in arrows {
      if links.has(arrow.to) { links.has(arrow.from) }
    }
    and is_symmetric(links)
    and every child: Id {
      if links.has(child) {
        links_family(
          arrows.filter(arrow => not starts_causal_path(arrows, question, arrow)),
          conditioned,
          links,
          child,
        )
      }
    }
}

// Each variable is a start, or is outside the fence and linked to an earlier one.
spec fn is_grown_from(links: Map<Id, Set<Id>>, starts: [Id], fence: Set<Id>, ids: [Id]) -> Bool {
  every at, id in ids {
    starts.has(id)
      or (not fence.has(id) and any earlier in 0..at { are_linked(links, ids[earlier], id) })
  }
}

// A region that grows from outside `near` can't get past the fence around it.
proof fn stays_outside(
  links: Map<Id, Set<Id>>,
  start: Id,
  near: Set<Id>,
  fence: Set<Id>,
  far: [Id],
  at: Int,
) {
  require is_symmetric(links), is_grown_from(links, [start], fence, far), 0 <= at < far.size
  require not near.has(start), not fence.has(start)
  require every id in near {
    every next: Id {
      if are_linked(links, id, next) { near.has(next) or fence.has(next) }
    }
  }

  claim not near.has(far[at])
  decreases at

  prove every earlier in 0..at { not near.has(far[earlier]) } by {
    stays_outside(links, start, near, fence, far, earlier)
  }
}

// `set` is all that lies between `far`, which has the outcome, and the rest, which has the cause.
spec fn is_cut(
  arrows: [Arrow],
  question: Question,
  conditioned: [Id],
  links: Map<Id, Set<Id>>,
  far: Set<Id>,
  set: [Id],
) -> Bool {
  has_no_cycle(arrows)
    and has_moral_links(arrows, question, conditioned, links)
    and far.has(question.outcome)
    and not far.has(question.cause)
    and every id in set { links.has(id) }
    and are_harmless(arrows, question, set + conditioned)
    and every id in far {
      every next: Id {
        if are_linked(links, id, next) { far.has(next) or set.has(next) }
      }
    }
}

// An open path that starts as a causal path does goes on along the arrows. To turn, it would need a
// variable that distorts the effect to be held or selected.
proof fn stays_causal(arrows: [Arrow], question: Question, set: [Id], path: [Id], at: Int) {
  require are_harmless(arrows, question, set)
  require is_path(arrows, question, path), not is_closed(arrows, set, path)
  require is_along(arrows, path, 1),
    is_on_causal_path(arrows, question, path[1]),
    0 < at < path.size
  claim is_along(arrows, path, at) and leads_to(arrows, path[1], path[at])

  if at == 1 {
    leads_to_itself(arrows, path[1])
    return
  }

  stays_causal(arrows, question, set, path, at - 1)
  prove every id in set { not leads_to(arrows, path[at - 1], id) } by {
    if leads_to(arrows, path[at - 1], id) { leads_through(arrows, path[1], path[at - 1], id) }
  }

  // Nothing would open a shared effect there, so the path doesn't have one.
  prove not closes(arrows, set, path, at - 1)

  // So it goes on along an arrow.
  prove is_along(arrows, path, at)
  leads_along(arrows, Arrow { from: path[at - 1], to: path[at] })
}

proof fn arrow_is_linked(
  arrows: [Arrow],
  question: Question,
  conditioned: [Id],
  links: Map<Id, Set<Id>>,
  arrow: Arrow,
  other: Arrow,
) {
  require has_moral_links(arrows, question, conditioned, links),
    links.has(arrow.to),
    other.to == arrow.to
  require arrows.has(arrow),
    arrows.has(other),
    not starts_causal_path(arrows, question, arrow),
    not starts_causal_path(arrows, question, other)
  claim links.has(arrow.from) and links.has(other.from)
  claim are_tied(conditioned, links, arrow.from, arrow.to)
    and are_tied(conditioned, links, arrow.to, arrow.from)
  claim are_tied(conditioned, links, other.from, arrow.from)
}

// A shared effect that `set` opens is in the moral graph.
proof fn opened_is_in_graph(arrows: [Arrow], links: Map<Id, Set<Id>>, set: [Id], shared: Id) {
  require every arrow in arrows {
    if links.has(arrow.to) { links.has(arrow.from) }
  }

  require leads_to_any(arrows, shared, set), every id in set { links.has(id) }
  claim links.has(shared)
}

// An open path that starts in any other way never gets across the cut.
proof fn stays_near(
  arrows: [Arrow],
  question: Question,
  conditioned: [Id],
  links: Map<Id, Set<Id>>,
  far: Set<Id>,
  set: [Id],
  path: [Id],
  at: Int,
) {
  require is_cut(arrows, question, conditioned, links, far, set), 0 <= at < path.size
  require is_path(arrows, question, path),
    not is_closed(arrows, set + conditioned, path),
    not (is_along(arrows, path, 1) and leads_to(arrows, path[1], question.outcome))
  claim is_along(arrows, path, at) or links.has(path[at])
  claim conditioned.has(path[at]) or not (links.has(path[at]) and far.has(path[at]))
  decreases at

  if at == 0 { return }
  stays_near(arrows, question, conditioned, links, far, set, path, at - 1)
  prove not closes(arrows, set + conditioned, path, at - 1)
  forward = Arrow { from: path[at - 1], to: path[at] }
  backward = Arrow { from: path[at], to: path[at - 1] }
  if arrows.has(forward) {
    leads_along(arrows, forward)
    if links.has(path[at]) {
      arrow_is_linked(arrows, question, conditioned, links, forward, forward)
    }
  } else if is_along(arrows, path, at - 1) {
    // The path goes through a shared effect, whose two causes are linked.
    earlier = Arrow { from: path[at - 2], to: path[at - 1] }
    stays_near(arrows, question, conditioned, links, far, set, path, at - 2)
    opened_is_in_graph(arrows, links, set + conditioned, path[at - 1])
    arrow_is_linked(arrows, question, conditioned, links, earlier, backward)
  } else {
    arrow_is_linked(arrows, question, conditioned, links, backward, backward)
  }
}

proof fn cut_closes_every_path(
  arrows: [Arrow],
  question: Question,
  conditioned: [Id],
  links: Map<Id, Set<Id>>,
  far: Set<Id>,
  set: [Id],
) {
  require is_cut(arrows, question, conditioned, links, far, set)
  claim closes_every_misleading_path(arrows, set + conditioned, question)

  prove every path: [Id] {
    if is_path(arrows, question, path) and not is_closed(arrows, set + conditioned, path) {
      is_chain(arrows, path)
    }
  } by {
    if is_along(arrows, path, 1) and leads_to(arrows, path[1], question.outcome) {
      leads_along(arrows, Arrow { from: path[0], to: path[1] })
      prove every at in 1..path.size { is_along(arrows, path, at) } by {
        stays_causal(arrows, question, set + conditioned, path, at)
      }
    } else {
      stays_near(arrows, question, conditioned, links, far, set, path, path.size - 1)
    }
  }
}

// Which paths are closed depends on what's conditioned on, and not on how that's listed.
proof fn order_is_irrelevant(arrows: [Arrow], question: Question, a: [Id], b: [Id]) {
  require closes_every_misleading_path(arrows, a, question), every id: Id { a.has(id) == b.has(id) }
  claim closes_every_misleading_path(arrows, b, question)

  prove every id: Id { leads_to_any(arrows, id, a) == leads_to_any(arrows, id, b) }
}
