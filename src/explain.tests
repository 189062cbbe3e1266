import ./sketches { id, sketch }

fn analyzed(study: Study) -> Analysis { analysis.analyze(study) else panic("no question") }

// Explains the first path that's listed.
fn explained(chains: Str, held: Str = "", unmeasured: Str = "") -> Text {
  study = sketch(chains, held, unmeasured)
  found = analyzed(study)
  trail = found.listing.trails[0]
  "{path_text(study, trail.ids)}: {path(study, found, trail)}"
}

test "a causal path" {
  expect explained("X>Y") == "X → Y: X acts on Y directly. This is part of the effect under study."
  expect explained("X>M>N>Y", held: "N")
    == "X → M → [N] → Y: X acts on Y through M and N. Holding N fixed hides this part of the effect."
}

test "a common cause" {
  expect explained("U>A>X U>B>Y", unmeasured: "U")
    == "X ← A ← (U) → B → Y: U is a common cause, which can link X and Y even if X has no effect. To close it, hold A or B fixed."
  expect explained("A>X A>Y", held: "A")
    == "X ← [A] → Y: This path carries no association. Holding A fixed closes it."
}

test "a path that can't be closed" {
  expect explained("U>X U>M>Y X>M", unmeasured: "U")
    .ends_with("Nothing on it is fit to hold fixed: U isn't measured, and M is a consequence of X.")
  expect explained("Y>X")
    == "X ← Y: This path runs backward: Y acts on X directly. Nothing lies between them, so nothing can close it."
}

test "a shared effect" {
  expect explained("X>C Y>C").contains("C is a shared effect of X and Y, which closes the path")
  expect explained("X>C Y>C>D", held: "C D")
    == "X → [C] ← Y: C is a shared effect of X and Y, and holding it fixed opens the path there. That can link X and Y even if X has no effect. To close it, release C and D."
  expect explained("X>C Y>C>D", held: "D").contains("holding its consequence D fixed opens")
  expect explained("X>C Y>C>D A", held: "A D").ends_with("To close it, release D.")
  expect explained("A>X A>M B>M B>Y", held: "M").ends_with("release M, or hold A or B fixed.")
}

test "a verdict counts the open paths, and a caution names what's wrong" {
  study = sketch("A>X>M>Y A>Y", held: "M", unmeasured: "Y")
  expect verdict(study, analyzed(study)) == "1 misleading path is open."
  expect cautions(study, analyzed(study)) == [
    "Holding M fixed can bias the result, as X affects it.",
    "Y isn't measured, so the effect can't be estimated.",
  ]
}

test "a list that's cut short says so" {
  study = sketch("{sketches.diamonds("A", "Y", 7)} A>X")
  expect verdict(study, analyzed(study)).starts_with("At least 10")
  expect cautions(study, analyzed(study))[0].contains("only the shortest")
}

test "a refused arrow is shown with the shortest cycle that it would make" {
  study = sketch("X>A>B>Y X>M>Y")
  (x, y) = (id(study, "X"), id(study, "Y"))
  expect refusal(study, :cycle(Arrow { from: y, to: x })).ends_with("cycle: Y → X → M → Y")
  expect refusal(study, :cycle(Arrow { from: x, to: x })).ends_with("cycle: X → X")
}
