// Finds a way for each arrow across a grid of character cells, around the labels and, where it can,
// clear of the other arrows.
import graph { Search }

pub data Cell { x: Int, y: Int }

// A label is one row tall.
pub data Label { x: Int, y: Int, width: Int }

pub fn Label.middle(self) -> Int { @x + @width / 2 }
pub fn Label.has(self, cell: Cell) -> Bool { cell.y == @y and @x <= cell.x < @x + @width }

// A set of headings is the sum of their bits.
pub table Heading | dx: Int | dy: Int | bit: u8 {
  up              | 0       | -1      | 1
  right           | 1       | 0       | 2
  down            | 0       | 1       | 4
  left            | -1      | 0       | 8
}

pub const vertical: u8 = 5
pub const horizontal: u8 = 10
const every_side: u8 = 15

fn Heading.opposite(self) -> Heading { Heading.all[(Int(self) + 2) % 4] }

fn Cell.next(self, heading: Heading) -> Cell { Cell { x: @x + heading.dx, y: @y + heading.dy } }

pub fn Cell.heading_to(self, neighbor: Cell) -> Heading {
  Heading.all.first_where(heading => @next(heading) == neighbor) else panic("they don't touch")
}

// A wire begins in a cell of one label and ends in a cell of another. This returns the two sides by
// which it goes through one of the cells between those.
pub fn sides(wire: [Cell], at: Int) -> u8 {
  wire[at].heading_to(wire[at - 1]).bit | wire[at].heading_to(wire[at + 1]).bit
}

pub fn is_crossing(a: u8, b: u8) -> Bool {
  (a, b) == (vertical, horizontal) or (a, b) == (horizontal, vertical)
}

// A cell is about twice as tall as it's wide.
const column_cost = 2
const row_cost = 4
const turn_cost = 7
const crossing_cost = 12
const usual_overlap_cost = 150

// This is more than any detour costs.
const last_resort_cost = 100_000

// For running along a label's edge, which keeps other arrows from reaching it.
const grazing_cost = 3
const end_grazing_cost = 50

// For running up or down right beside another wire, which the eye can mistake for a join.
const crowding_cost = 2

pub type Board {
  width: Int,
  height: Int,
  is_label: List<Bool>,
  used_sides: List<u8>,
  search: Search,
  takes_any_detour: Bool,
  // Two wires share a cell in some way other than a clean crossing.
  pub readonly has_overlap: Bool = false,
}

// Each label needs free cells all around it.
pub fn Board.new(
  width: Int,
  height: Int,
  labels: [Label],
  takes_any_detour: Bool = false,
) -> Board {
  var is_label = List.filled(width * height, false)
  for label in labels {
    for x in label.x..label.x + label.width { is_label[label.y * width + x] = true }
  }

  used_sides = List.filled(width * height, u8(0))
  search = Search.new(width * height * 4 + 1)
  Board { width, height, is_label, used_sides, search, takes_any_detour }
}

fn Board.index(self, cell: Cell) -> Int { cell.y * @width + cell.x }

fn Board.contains(self, cell: Cell) -> Bool { 0 <= cell.x < @width and 0 <= cell.y < @height }

fn Board.has_label(self, cell: Cell) -> Bool { @contains(cell) and @is_label[@index(cell)] }

// The search has a node for each way to enter each cell, and one more for having arrived.
fn Board.node(self, cell: Cell, heading: Heading) -> Int { @index(cell) * 4 + Int(heading) }

fn Board.entry(self, node: Int) -> (Cell, Heading) {
  (Cell { x: node / 4 % @width, y: node / 4 / @width }, Heading.all[node % 4])
}

fn Board.has_wire(self, cell: Cell) -> Bool { @contains(cell) and @used_sides[@index(cell)] != 0 }

fn Board.overlaps(self, cell: Cell, wanted: u8) -> Bool {
  used = @used_sides[@index(cell)]
  used != 0 and not is_crossing(used, wanted)
}

// Once there's an overlap, it isn't worth searching the whole board to avoid each of the others.
fn Board.overlap_cost(self) -> Int {
  if @takes_any_detour and not @has_overlap { last_resort_cost } else { usual_overlap_cost }
}

fn Board.cost_through(self, cell: Cell, entering: Heading, leaving: Heading) -> Int {
  var cost = if leaving.dx == 0 { row_cost } else { column_cost }
  if leaving != entering { cost += turn_cost }
  if leaving.dx == 0 and (@has_wire(cell.next(:left)) or @has_wire(cell.next(:right))) {
    cost += crowding_cost
  }

  if @has_label(cell.next(:up)) or @has_label(cell.next(:down)) {
    if leaving.dy == 0 { cost += grazing_cost }
  } else if @has_label(cell.next(:left)) or @has_label(cell.next(:right)) {
    if leaving.dx == 0 { cost += end_grazing_cost }
  }

  if @overlaps(cell, entering.opposite().bit | leaving.bit) { return cost + @overlap_cost() }
  if @has_wire(cell) { cost + crossing_cost } else { cost }
}

fn least_cost(cell: Cell, goal: Label) -> Int {
  columns = max(max(goal.x - 1 - cell.x, cell.x - goal.x - goal.width), 0)
  columns * column_cost + max((cell.y - goal.y).abs() - 1, 0) * row_cost
}

// Wires look best near the middle of a label's top or bottom.
fn port_cost(label: Label, cell: Cell) -> Int {
  if cell.y == label.y { 0 } else { (column_cost + 1) * (cell.x - label.middle()).abs() }
}

fn Board.exits(self, from: Label) -> List<graph.Step> {
  var exits = List<graph.Step>()
  for x in from.x..from.x + from.width {
    for heading in Heading.all {
      cell = Cell { x, y: from.y }.next(heading)
      if from.has(cell) { continue }
      exits.push(graph.Step { to: @node(cell, heading), cost: u32(port_cost(from, cell)) })
    }
  }

  exits
}

// Returns the nodes of the cheapest way from one label to the other.
fn Board.cheapest_way(edit self, from: Label, to: Label) -> List<u32> {
  arrived = @width * @height * 4

  // allow(slow-guard): a label has only a few dozen exits.
  @search.start(@exits(from))
  while @search.next() is some((node, _)) and node != arrived {
    (cell, entering) = @entry(node)

    // The arrowhead needs a cell to itself, and points the way that the wire was going.
    if to.has(cell.next(entering)) {
      cost = port_cost(to, cell) + if @overlaps(cell, every_side) { 2 * @overlap_cost() } else { 0 }
      _ = @search.relax(graph.Step { to: arrived, cost: u32(cost) })
    }

    for leaving in Heading.all {
      next = cell.next(leaving)
      if leaving == entering.opposite() or not @contains(next) or @has_label(next) { continue }
      _ = @search.relax(graph.Step {
        to: @node(next, leaving),
        cost: u32(@cost_through(cell, entering, leaving)),
        heuristic: u32(least_cost(next, to)),
      })
    }
  }

  way = @search.paths.path(arrived) else panic("a label is walled in")
  way.nodes[..way.nodes.size - 1]
}

// Lays a wire between two labels, and returns its cells.
pub fn Board.connect(edit self, from: Label, to: Label) -> List<Cell> {
  entries = @cheapest_way(from, to).map(node => @entry(Int(node)))
  (first, last) = (entries[0], entries[entries.size - 1])
  wire = [first.0.next(first.1.opposite())] + entries.map(entry => entry.0) + [last.0.next(last.1)]
  for at in 1..wire.size - 1 {
    wanted = if at == wire.size - 2 { every_side } else { sides(wire, at) }
    if @overlaps(wire[at], wanted) { @has_overlap = true }
    @used_sides[@index(wire[at])] |= wanted
  }

  wire
}
