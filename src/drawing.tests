import ./analysis
import ./sketches { id, sketch }
import ./study { Spot }

// Draws a triangle, with Z above X and Y.
fn picture(chains: Str, held: Str = "") -> Text {
  var study = sketch(chains, held)
  for (name, column, row) in [("Z", 1, 0), ("X", 0, 1), ("Y", 2, 1)] {
    study.move(id(study, name), Spot { column, row })
  }

  found = analysis.analyze(study) else panic("no question")
  layout = Layout.new(study)
  origin = Cell { x: 3, y: 2 }
  var frame = Frame.new((40, 5))
  draw_wires(edit frame, origin, layout, inks(study, found.listing.trails, :plain))
  draw_labels(edit frame, origin, study, layout, none)
  frame.text().lines().map(line => "{line.trim_end()}").join("\n")
}

test "an open misleading path is heavy, and a causal one is double" {
  expect picture("Z>X>Y Z>Y") == """
       ┏━━━━━━━━━━━‹  Z  ›━━━━━━━━━━━┓
       ┃                             ┃
       ┃                             ┃
       ▼                             ▼
    ‹ ● X ›══════════════════════▶‹ ◎ Y ›
    """
}

test "a closed path is dotted, and a held variable is boxed" {
  expect picture("Z>X>Y Z>Y", held: "Z").starts_with("   ╭┄┄┄┄┄┄┄┄┄┄┄[  Z  ]┄┄┄┄┄┄┄┄┄┄┄╮")
}

test "holding a shared effect turns its path heavy" {
  expect not picture("X>Z Y>Z").contains("━") and not picture("X>Z Y>Z", held: "Z").contains("┄")
}

test "an arrow on several paths shows the one that matters most" {
  study = sketch("A>X>M>Y A>M B>A")
  found = analysis.analyze(study) else panic("no question")
  expect inks(study, found.listing.trails, :plain).values()
    == [:misleading, :causal, :misleading, :misleading, :plain]
}
