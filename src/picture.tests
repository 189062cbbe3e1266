// These tests read the exported picture as a person would, from where its shapes are and how they
// look, and compare that with the study.
import html
import extra/tui
import server/scenarios
import ./arrows { Arrow, Id }
import ./main
import ./study { Spot }
import ./testing/driver { export_page, press, saved_study, start_on_coffee }
import ./testing/pages { exported }
import ./testing/random_studies { alike_named, crowded_study, scattered_study }
import ./testing/sketches { analyzed, id, sketch }
import ./testing/textbook { Role }

data Point { x: Int, y: Int }
data Area { left: Int, top: Int, right: Int, bottom: Int }

// A box with a caption. Its look is its fill, and its outline's width and dashes.
data Node { area: Area, look: Text, caption: Text, caption_at: Point }

// A line with a triangle at its end. Its look is its color, width and dashes.
data Line { corners: List<Point>, look: Text, head: List<Point>, head_color: Text }

data Seen { view: Area, nodes: List<Node>, lines: List<Line> }

fn attribute(tag: html.Tag, name: Str) -> Str { tag.get(name) else panic("there's no {name}") }

fn number(text: Str) -> Int { text.to_int() else panic("{text} isn't a number") }

fn area_of(numbers: [Int]) -> Area {
  [left, top, width, height] = numbers else panic("an area has four numbers")
  Area { left, top, right: left + width, bottom: top + height }
}

fn points_of(tag: html.Tag) -> List<Point> {
  attribute(tag, "points").words().map(pair => {
    (x, some(y)) = pair.cut(',') else panic("a point has two numbers")
    Point { x: number(x), y: number(y) }
  })
}

fn look_of(tag: html.Tag, color: Str) -> Text {
  "{attribute(tag, color)} {attribute(tag, "stroke-width")} {attribute(tag, "stroke-dasharray")}"
}

fn look_at(study: Study) -> Seen { picture_in(exported(study)) }

fn picture_in(page: Str) -> Seen {
  tokens = html.tokens(page)
  var seen = Seen { view: area_of([0, 0, 0, 0]), nodes: [], lines: [] }
  var below = html.Tag { name: "" }  // A caption is drawn after its box, and a head after its line.
  for at, token in tokens {
    :start(tag) = token else continue
    match tag.name {
      "svg" => seen.view = area_of(attribute(tag, "viewbox").words().map(number))
      "rect" | "polyline" => below = tag
      "text" => {
        :text(caption) = tokens[at + 1] else panic("a caption is empty")
        seen.nodes.push(Node {
          area: area_of(["x", "y", "width", "height"].map(name => number(attribute(below, name)))),
          look: look_of(below, "fill"),
          caption,
          caption_at: Point { x: number(attribute(tag, "x")), y: number(attribute(tag, "y")) },
        })
      }
      "polygon" => seen.lines.push(Line {
        corners: points_of(below),
        look: look_of(below, "stroke"),
        head: points_of(tag),
        head_color: attribute(tag, "fill"),
      })
      else => {}
    }
  }

  seen
}

// An area includes its edge.
fn Area.has(self, point: Point) -> Bool {
  @left <= point.x <= @right and @top <= point.y <= @bottom
}

fn Area.is_crossed(self, from: Point, to: Point) -> Bool {
  min(from.x, to.x) < @right
    and max(from.x, to.x) > @left
    and min(from.y, to.y) < @bottom
    and max(from.y, to.y) > @top
}

fn Point.squared_distance(self, other: Point) -> Int {
  (@x - other.x).pow(2) + (@y - other.y).pow(2)
}

// A head points to the corner that's equally far from its other two.
fn Line.tip(self) -> Point {
  for at, corner in @head {
    (a, b) = (@head[(at + 1) % 3], @head[(at + 2) % 3])
    if corner.squared_distance(a) == corner.squared_distance(b) { return corner }
  }

  panic("the head points nowhere")
}

fn Node.variable(self, study: Study) -> Id {
  id(study, @caption.trim_prefix("● ").trim_prefix("◎ "))
}

fn Seen.variable_at(self, study: Study, point: Point) -> Id {
  node = @nodes.first_where(node => node.area.has(point)) else panic("no box is at {point}")
  node.variable(study)
}

// A line is read as an arrow from the box that it starts in to the one that its head's tip touches.
fn Seen.arrow(self, study: Study, line: Line) -> Arrow {
  Arrow { from: @variable_at(study, line.corners[0]), to: @variable_at(study, line.tip()) }
}

test "each arrow is drawn once, with a head that points into its effect" {
  var directions = Set<(Int, Int)>()
  for seed in 0..40 {
    study = scattered_study(seed)
    seen = look_at(study)
    expect seen.lines.size == study.arrows.all.size
    expect Set.of(seen.lines.map(line => seen.arrow(study, line))) == Set.of(study.arrows.all)
    for line in seen.lines {
      [.., last_turn, end] = line.corners else panic("a line has two ends")
      tip = line.tip()

      // The line ends in the middle of the head's base, and the head goes on the same way.
      base = line.head.filter(corner => corner != tip)
      expect (base[0].x + base[1].x, base[0].y + base[1].y) == (2 * end.x, 2 * end.y)
      direction = ((tip.x - end.x).sign(), (tip.y - end.y).sign())
      expect direction == ((end.x - last_turn.x).sign(), (end.y - last_turn.y).sign())
      directions.add(direction)
    }
  }

  expect directions.size == 4
}

test "no box hides a line or its head, and nothing is out of view" {
  for seed in 0..40 {
    seen = look_at(scattered_study(seed))
    for line in seen.lines {
      way = line.corners + [line.tip()]
      expect (way + line.head).all(point => seen.view.has(point))
      for at in 1..way.size {
        (from, to) = (way[at - 1], way[at])
        expect from.x == to.x or from.y == to.y

        // A line starts under its own box.
        expect seen.nodes.count(node => node.area.is_crossed(from, to))
          == if at == 1 { 1 } else { 0 }
      }
    }

    for node in seen.nodes {
      expect node.area.has(node.caption_at)
      expect seen.view.has(Point { x: node.area.left, y: node.area.top })
      expect seen.view.has(Point { x: node.area.right, y: node.area.bottom })
    }
  }
}

test "each variable is where it was put, and looks as the legend says" {
  has_selections = each(false, true)
  for seed in 0..40 {
    study = scattered_study(seed, has_selections)
    nodes = look_at(study).nodes
    expect nodes.map(node => node.variable(study)).sorted() == study.variables.keys().sorted()
    for node in nodes {
      variable = study.variables[node.variable(study)]
      expect node.caption == match variable.name {
        "X" => "● X"
        "Y" => "◎ Y"
        else => variable.name
      }

      expect node.look == match variable.status {
        :measured => "#f1f3f5 1 none"
        :held => "#ffe58f 3 none"     // heavy and yellow
        :unmeasured => "white 1 4 3"  // dashed
        :selected => "#9ec5fe 5 2 2"  // wide and striped
      }

      for other in nodes {
        spot = study.variables[other.variable(study)].spot
        expect (variable.spot.column < spot.column) == (node.area.right < other.area.left)
        expect (variable.spot.row < spot.row) == (node.area.bottom < other.area.top)
      }
    }
  }
}

table legend_look(role: Role) -> Str {
  :on_no_path         => "#777777 1 none"  // thin gray
  :on_closed_paths    => "#1f7f95 2 3 4"   // dotted blue
  :on_open_causal     => "#1a7f37 2 none"  // green
  :on_open_misleading => "#cf222e 4 none"  // thick red
}

test "each arrow has the color that the legend gives it, and those that matter most are on top" {
  var looks = Set<Text>()
  for seed in 0..100 {
    study = scattered_study(seed)
    found = analyzed(study)
    listed = found.listing.trails.map(trail => trail.ids)
    seen = look_at(study)
    roles = seen.lines.map(line => textbook.role(study, listed, seen.arrow(study, line)))
    expect roles.map(role => Int(role)).is_sorted()
    for at, line in seen.lines {
      expect line.look == legend_look(roles[at])
      expect line.look.starts_with(line.head_color)
      looks.add(line.look)
    }
  }

  expect looks.size == 4
}

test "only the arrows of open misleading paths are red" {
  expect exported(sketch("X>Y A>X A>Y")).count(`fill="#cf222e"`) == 2
  expect exported(sketch("X>Y A>X A>Y", held: "A")).count(`fill="#cf222e"`) == 0
}

test "a selection turns a path red, and holding a step turns the causal path dotted"
    with scenarios {
  scenarios.run(main.main, autostart: false, () => {
    program = start_on_coffee()
    for (keys, causal_role) in [("↓→i", Role.on_open_causal), ("↑h", :on_closed_paths)] {
      press(program, keys, "quit")
      seen = picture_in(export_page(program))
      study = saved_study()
      expect seen.lines.size == 7
      for line in seen.lines {
        arrow = seen.arrow(study, line)
        is_causal = [arrow.from, arrow.to].has(id(study, "Blood pressure"))
        expect line.look == legend_look(if is_causal { causal_role } else { :on_open_misleading })
      }
    }
  })
}

test "the legend is under the picture" {
  expect exported(sketch("X>Y"))
    .contains("</svg></div>\n<figcaption>The colors go by the paths that are listed below.")
}

fn Line.stretches(self) -> List<Area> {
  way = @corners[..@corners.size - 1] + [@tip()]
  List.filled_by(way.size - 1, at => Area {
    left: min(way[at].x, way[at + 1].x),
    top: min(way[at].y, way[at + 1].y),
    right: max(way[at].x, way[at + 1].x),
    bottom: max(way[at].y, way[at + 1].y),
  })
}

// Says whether two stretches meet, other than under a box or by going straight across each other.
fn Seen.are_joined(self, a: Area, b: Area) -> Bool {
  first = Point { x: max(a.left, b.left), y: max(a.top, b.top) }
  last = Point { x: min(a.right, b.right), y: min(a.bottom, b.bottom) }
  a.has(first)
    and b.has(first)
    and not a.is_crossed(Point { x: b.left, y: b.top }, Point { x: b.right, y: b.bottom })
    and not @nodes.any(node => node.area.has(first) and node.area.has(last))
}

fn Seen.has_joined_lines(self) -> Bool {
  lines = @lines.map(line => line.stretches())
  any at in 0..lines.size {
    lines[..at].any(other => other.any(a => lines[at].any(b => @are_joined(a, b))))
  }
}

fn warns_of_joins(study: Study) -> Bool { exported(study).contains("arrows run together") }

test "no line joins another in a diagram of ordinary density, and there's no warning" {
  for seed in 0..6 {
    for study in [crowded_study(seed, 45), sketches.confounded(8 + 2 * seed)] {
      expect not look_at(study).has_joined_lines() and not warns_of_joins(study)
    }
  }
}

test "wherever lines do join, the page says so" {
  var joined = 0
  for seed in 0..7 {
    study = crowded_study(seed, 70 + 5 * seed)
    if look_at(study).has_joined_lines() {
      joined += 1
      expect warns_of_joins(study)
    }
  }

  expect joined > 0
}

test "two long names that begin alike can be told apart" {
  var study = sketch("A>X B>Y")
  study.rename(id(study, "A"), "Systolic blood pressure at baseline")
  study.rename(id(study, "B"), "Systolic blood pressure at follow-up")
  captions = look_at(study).nodes.map(node => node.caption)
  expect captions.count(caption => caption.contains("baseline")) == 1
  expect captions.count(caption => caption.contains("follow-up")) == 1
}

test "two long names whose starts only look alike are shown whole" {
  (first, second) = each(sketches.twins)
  captions = look_at(sketches.before_and_after(first, second)).nodes.map(node => node.caption)
  expect captions.has(first) and captions.has(second)
}

test "whatever the names, each box says which variable it is, and has room for that" {
  for seed in 0..100 {
    study = alike_named(seed)
    for column, node in look_at(study).nodes.sorted_by(node => node.area.left) {
      variable = study.at(Spot { column, row: 0 }) else panic("they're in one row")
      expect sketches.singles_out(study, node.caption, variable)
      expect 9 * tui.display_width(node.caption) < node.area.right - node.area.left
    }
  }
}
