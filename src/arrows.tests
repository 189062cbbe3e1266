fn arrow(from: Int, to: Int) -> Arrow { Arrow { from: Id(from), to: Id(to) } }

test "an arrow that would close a cycle of any length is refused" {
  length = each(0..6)
  var arrows = Arrows.new()
  for id in 0..length { expect arrows.add(arrow(id, id + 1)) }
  expect not arrows.add(arrow(length, 0))
  expect arrows.all.size == length
}

test "two routes to one variable aren't a cycle, and an arrow is kept once" {
  var arrows = Arrows.new()
  for (from, to) in [(0, 1), (1, 2), (0, 2), (0, 2)] { expect arrows.add(arrow(from, to)) }
  expect arrows.all == [arrow(0, 1), arrow(1, 2), arrow(0, 2)]
}

test "an arrow is allowed once the chain that it would have closed is broken" {
  var arrows = Arrows.new()
  expect arrows.add(arrow(0, 1)) and arrows.add(arrow(1, 2))
  if each(true, false) { arrows.remove(arrow(1, 2)) } else { arrows.detach(Id(1)) }
  expect arrows.add(arrow(2, 0))
}
