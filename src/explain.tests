import ./testing/random_studies { random_study }
import ./testing/sketches { analyzed, id, sketch }
import ./testing/textbook

// Explains the first path that's listed.
fn explained(chains: Str, held: Str = "", unmeasured: Str = "", selected: Str = "") -> Text {
  study = sketch(chains, held, unmeasured, selected)
  found = analyzed(study)
  trail = found.listing.trails[0]
  "{path_text(study, trail.ids)}: {path(study, found, trail)}"
}

test "a causal path" {
  expect explained("X>Y") == "X → Y: X acts on Y directly. This is part of the effect under study."
  expect explained("X>M>N>Y", held: "N")
    == "X → M → [N] → Y: X acts on Y through M and N. Holding N fixed hides this part of the effect."
}

test "a common cause" {
  expect explained("U>A>X U>B>Y", unmeasured: "U")
    == "X ← A ← (U) → B → Y: U is a common cause, which can link X and Y even if X has no effect. To close it, hold A or B fixed."
  expect explained("A>X A>Y", held: "A")
    == "X ← [A] → Y: This path carries no association. Holding A fixed closes it."
}

test "a path that can't be closed" {
  expect explained("U>X U>M>Y X>M", unmeasured: "U")
    .ends_with("Nothing on it is fit to hold fixed: U isn't measured, and M is a consequence of X.")
  expect explained("Y>X")
    == "X ← Y: This path runs backward: Y acts on X directly. Nothing lies between them, so nothing can close it."
}

test "a shared effect" {
  expect explained("X>C Y>C").contains("C is a shared effect of X and Y, which closes the path")
  expect explained("X>C Y>C>D", held: "C D")
    == "X → [C] ← Y: C is a shared effect of X and Y, and holding it fixed opens the path there. That can link X and Y even if X has no effect. To close it, release C and D."
  expect explained("X>C Y>C>D", held: "D").contains("holding its consequence D fixed opens")
  expect explained("X>C Y>C>D A", held: "A D").ends_with("To close it, release D.")
  expect explained("A>X A>M B>M B>Y", held: "M").ends_with("release M, or hold A or B fixed.")
}

test "a selection that closes a path" {
  expect explained("A>X A>Y", selected: "A")
    == `X ← {A} → Y: This path carries no association. The selection on A closes it.`
  expect explained("A>X A>B>Y", held: "B", selected: "A")
    .ends_with("Holding B fixed closes it. The selection on A closes it.")
  expect explained("X>M>Y", selected: "M")
    == `X → {M} → Y: X acts on Y through M. The selection on M hides this part of the effect.`
  expect explained("X>C Y>C S", selected: "S")
    .ends_with("nor a consequence of it is held fixed or selected on.")
}

test "a selection that opens a path" {
  expect explained("X>C Y>C", selected: "C")
    == `X → {C} ← Y: C is a shared effect of X and Y, and the selection on C opens the path there. That can link X and Y even if X has no effect. Nothing else lies between them, so nothing can close it.`
  expect explained("X>C Y>C>D>E", selected: "D E")
    .contains("and the selection on its consequences D and E opens")
  expect explained("A>X A>M B>M B>Y M>R", held: "M", selected: "R").ends_with(
    "and holding it fixed opens the path there. The selection on its consequence R also opens it. That can link X and Y even if X has no effect. To close it, hold A or B fixed."
  )
}

test "a release is offered at a later shared effect, if a selection keeps the first one open" {
  expect explained("X>C U>C U>D Y>D", held: "D", unmeasured: "U", selected: "C")
    .ends_with("To close it, release D.")
  expect explained("X>C>S U>C U>D Y>D", held: "C D", unmeasured: "U", selected: "S")
    .ends_with("To close it, release D.")
}

// Returns the variables that are named from `verb` to the end of its clause.
fn named_after(study: Study, text: Str, verb: Str) -> List<Id> {
  rest = text.cut_text(verb).1 else return []
  rest.cut_text(", or hold").0
    .words()
    .filter_map(word => study.named(word.trim_chars(ascii_set(",."))))
}

test "each remedy closes its path with the selections in place, and no release that would is missed" {
  var releases = 0, withheld = 0
  for seed in 0..1500 {
    study = random_study(seed, has_selections: true)
    (found, held) = (analyzed(study), study.held())
    for trail in found.listing.trails.filter(listed => listed.kind is :misleading_open) {
      offer = path(study, found, trail).cut_text("To close it,").1 else ""
      (released, closers) =
        (named_after(study, offer, "release "), named_after(study, offer, "hold "))
      expect (released + closers).all(named => not study.is_selected(named))
      expect closers.all(closer => not textbook.is_open(study, held + [closer], trail.ids))

      // Nothing held closes an open path, so releasing everything closes it if any release does.
      expect released.is_empty() == textbook.is_open(study, [], trail.ids)
      if released.is_empty() {
        if path(study, found, trail).contains("also opens it") { withheld += 1 }
      } else {
        releases += 1
        expect not textbook.is_open(study, held.filter(kept => not released.has(kept)), trail.ids)
      }
    }
  }

  expect releases > 0 and withheld > 0
}

test "a verdict counts the open paths, and a caution names what's wrong" {
  study = sketch("A>X>M>Y A>Y", held: "M", unmeasured: "Y")
  expect verdict(study, analyzed(study)) == "1 misleading path is open."
  expect cautions(study, analyzed(study)) == [
    "Holding M fixed can bias the result, as X affects it.",
    "Y isn't measured, so the effect can't be estimated.",
  ]
}

test "a list that's cut short says so" {
  study = sketch("{sketches.diamonds("A", "Y", 7)} A>X")
  expect verdict(study, analyzed(study)).starts_with("At least 10")
  expect cautions(study, analyzed(study))[0].contains("only the shortest")
}

test "a refused arrow is shown with the shortest cycle that it would make" {
  study = sketch("X>A>B>Y X>M>Y")
  (x, y) = (id(study, "X"), id(study, "Y"))
  expect refusal(study, :cycle(Arrow { from: y, to: x })).ends_with("cycle: Y → X → M → Y")
  expect refusal(study, :cycle(Arrow { from: x, to: x })).ends_with("cycle: X → X")
}

fn offered(chains: Str, held: Str) -> List<Text> {
  study = sketch(chains, held)
  suggested_sets(study, analyzed(study).suggestions)
}

test "the first set says what it keeps and what it adds" {
  expect offered("A>X A>Y B>X B>Y C>X C>Y Age Sex", held: "Sex B Age")
    == ["Keep B, Age and Sex fixed, and also hold A and C", "Hold only A, B and C fixed"]
  expect offered("X>Y Age", held: "Age")
    == ["Keep Age fixed, and add nothing", "Hold nothing fixed"]
}

test "a later set says Hold only, even if it has all that's held" {
  expect offered("Age>X Age>Y A>X A>B>Y", held: "Age")
    == ["Keep Age fixed, and also hold A", "Hold only Age and B fixed"]
}

test "the words above the sets make an exception only if one keeps what's held" {
  for (held, selected, start, end) in [
    ("", "", "Each", ""),
    ("M Age", "", "Each", ""),
    ("Age", "", "Each", " apart from what it says to keep"),
    ("Age", "S", "Together with the selection, each", " apart from what it says to keep"),
  ] {
    study = sketch("X>M>Y Age S", held: held, selected: selected)
    expect about_suggestions(study, analyzed(study).suggestions)
      == "{start} of these closes every misleading path, and has nothing to spare{end}."
  }
}
