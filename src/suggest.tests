import ./sketches { names, sketch }
import ./textbook

fn suggestions_for(study: Study, limit: Size = usual_limit) -> Suggestions {
  suggest(study, study.question() else panic("no question"), limit)
}

fn suggested(chains: Str, unmeasured: Str = "", selected: Str = "") -> List<Text> {
  study = sketch(chains, unmeasured: unmeasured, selected: selected)
  suggestions_for(study).sets.map(set => names(study, set))
}

test "a common cause is suggested, and a step on the way isn't" {
  expect suggested("A>X>M>Y A>Y") == ["A"]
}

test "nothing is held where a shared effect closes the path already" {
  expect suggested("X>Y A>X A>M B>M B>Y") == [""]
}

test "holding a shared effect brings in what closes the path that it opens" {
  expect suggested("X>Y A>X A>M B>M B>Y M>X M>Y") == ["A M", "M B"]
}

test "a measured variable further along the path stands in for an unmeasured one" {
  expect suggested("X>Y U>X U>A>Y", unmeasured: "U") == ["A"]
}

test "there's no set if a path has nothing that may be held" {
  expect suggested("X>M>Y U>X U>Y", unmeasured: "U").is_empty()
  expect suggested("Y>X").is_empty()
}

test "a set closes the path that a selection opens, even one that starts along an arrow" {
  expect suggested("X>Y A>X A>M B>M B>Y", selected: "M") == ["A", "B"]
  expect suggested("X>Y X>Stayed>Replied A>Stayed A>Y", selected: each("Stayed", "Replied"))
    == ["A"]
}

test "a set leaves out what a selection closes already" {
  expect suggested("X>Y A>X A>Y B>X B>Y", selected: "A") == ["B"]
  expect suggested("X>Y A>X A>Y B>X B>Y", selected: "A B") == [""]
}

test "there's no set while a selection distorts the effect" {
  expect suggested("A>X>M>Y>D A>Y", selected: each("M", "D")).is_empty()
}

test "it finds just the sets that work and have nothing to spare, out of all subsets" {
  has_selections = each(false, true)
  for seed in 0..if has_selections { 1200 } else { 400 } {
    study = if has_selections {
      textbook.selected_study(seed)
    } else {
      textbook.random_study(u64(seed))
    }

    found = suggestions_for(study)
    expect found.has_all and found.sets.sorted() == textbook.suggested_sets(study).sorted()
    expect found.sets.map(set => set.size).is_sorted()
  }
}

test "it says when it has stopped early" {
  study = sketch("A>X A>B>Y C>X C>D>Y")
  limit = each(1..6)
  found = suggestions_for(study, limit)
  expect found.sets.size == min(limit, 4) and found.has_all == (limit >= 4)
}
