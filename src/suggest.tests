import ./testing/random_studies { random_study }
import ./testing/sketches { names, question_of, sketch }
import ./testing/textbook

fn hold_only_for(study: Study, limit: Size = max_sets) -> Search {
  hold_only_sets(study, question_of(study), limit)
}

fn suggested(chains: Str, unmeasured: Str = "", selected: Str = "") -> List<Text> {
  study = sketch(chains, unmeasured: unmeasured, selected: selected)
  hold_only_for(study).sets.map(set => names(study, set))
}

test "a common cause is suggested, and a step on the way isn't" {
  expect suggested("A>X>M>Y A>Y") == ["A"]
}

test "nothing is held where a shared effect closes the path already" {
  expect suggested("X>Y A>X A>M B>M B>Y") == [""]
}

test "holding a shared effect brings in what closes the path that it opens" {
  expect suggested("X>Y A>X A>M B>M B>Y M>X M>Y") == ["A M", "M B"]
}

test "a measured variable further along the path stands in for an unmeasured one" {
  expect suggested("X>Y U>X U>A>Y", unmeasured: "U") == ["A"]
}

test "there's no set if a path has nothing that may be held" {
  expect suggested("X>M>Y U>X U>Y", unmeasured: "U").is_empty()
  expect suggested("Y>X").is_empty()
}

test "a set closes the path that a selection opens, even one that starts along an arrow" {
  expect suggested("X>Y A>X A>M B>M B>Y", selected: "M") == ["A", "B"]
  expect suggested("X>Y X>Stayed>Replied A>Stayed A>Y", selected: each("Stayed", "Replied"))
    == ["A"]
}

test "a set leaves out what a selection closes already" {
  expect suggested("X>Y A>X A>Y B>X B>Y", selected: "A") == ["B"]
  expect suggested("X>Y A>X A>Y B>X B>Y", selected: "A B") == [""]
}

test "there's no set while a selection distorts the effect" {
  expect suggested("A>X>M>Y>D A>Y", selected: each("M", "D")).is_empty()
}

test "it finds just the sets that work and have nothing to spare, out of all subsets" {
  has_selections = each(false, true)
  for seed in 0..if has_selections { 1200 } else { 400 } {
    study = random_study(seed, has_selections)
    found = hold_only_for(study)
    expect found.has_all and found.sets.sorted() == textbook.hold_only_sets(study).sorted()
    expect found.sets.map(set => set.size).is_sorted()
  }
}

test "it says when it has stopped early" {
  study = sketch("A>X A>B>Y C>X C>D>Y")
  limit = each(1..6)
  found = hold_only_for(study, limit)
  expect found.sets.size == min(limit, 4) and found.has_all == (limit >= 4)
}

fn keep_set_for(study: Study) -> List<Id>? { keep_set(study, question_of(study)) }

fn keeping(chains: Str, held: Str, unmeasured: Str = "", selected: Str = "") -> Text? {
  study = sketch(chains, held, unmeasured, selected)
  keep_set_for(study).map(set => names(study, set))
}

test "what's held is kept, even if it does nothing, and only what it leaves open is added" {
  expect keeping("X>Y A>X A>Y Apart", held: "Apart") == "A Apart"
  expect keeping("X>Y A>X A>B>Y C>X C>Y", held: "B") == "B C"
  expect keeping("X>Y A>X A>B>Y", held: "A B") == "A B"
}

test "keeping a shared effect, or a consequence of one, adds what closes the path that it opens" {
  expect keeping("X>Y A>X A>M B>M B>Y", held: "M") == "A M"
  expect keeping("X>Y A>X A>M>D B>M B>Y", held: "D", unmeasured: "A") == "D B"
  expect keeping("X>Y A>X A>M B>M B>Y", held: "M", selected: "A") == "M"
}

test "what's held can't be kept if it opens a path that nothing can close" {
  expect keeping("X>Y A>X A>M B>M B>Y Age>Y", held: "M Age", unmeasured: "A B") is none
}

test "a consequence of the cause is never kept, even if it opens no path" {
  expect keeping("X>M>Y>D X>Aside Age>Y", held: "Age {each("M", "D", "Aside")}") is none
}

test "the set that keeps what's held is the smallest that works, out of all subsets" {
  has_selections = each(false, true)
  var with_additions = 0, impossible = 0
  for seed in 0..1500 {
    study = random_study(seed, has_selections)
    if study.held().is_empty() or textbook.hold_only_sets(study).is_empty() { continue }
    found = keep_set_for(study)
    expect found == textbook.keep_set(study)
    if found is none { impossible += 1 } else if found != study.held() { with_additions += 1 }
  }

  expect with_additions > 20 and impossible > 20
}

fn suggestions_for(study: Study) -> Suggestions { suggestions(study, question_of(study)) }

fn ids_of(found: Suggestions) -> List<List<Id>> { found.sets.map(set => set.ids) }

test "the Hold only sets follow the Keep set, in their order, and none comes twice" {
  has_selections = each(false, true)
  for seed in 0..600 {
    study = random_study(seed, has_selections)
    (found, hold_only) = (suggestions_for(study), hold_only_for(study))
    expect ids_of(found).sorted() == textbook.suggestions(study).sorted()
    if not study.held().is_empty() and textbook.keep_set(study) is some(set) {
      expect found.sets[0].kind is :keep and found.sets[1..].all(other => other.kind is :hold_only)
      expect ids_of(found) == [set] + hold_only.sets.filter(other => other != set) and found.has_all
    } else {
      expect found.sets.all(set => set.kind is :hold_only)
      expect ids_of(found) == hold_only.sets and found.has_all == hold_only.has_all
    }
  }
}

test "the set that keeps what's held doesn't count toward the 50" {
  // There are 64 sets, and only the first of them is all of the As.
  chains = sketches.two_way_paths(6)
  (apart, needed) = (sketch("{chains} Age", held: "Age"), sketch(chains, held: "A0"))
  expect ids_of(suggestions_for(apart))[1..] == hold_only_for(apart).sets
  expect suggestions_for(apart).sets.size == 51 and not suggestions_for(apart).has_all
  expect ids_of(suggestions_for(needed)) == hold_only_for(needed).sets
}
