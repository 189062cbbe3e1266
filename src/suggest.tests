import ./sketches { names, sketch }
import ./textbook

fn suggestions_for(study: Study, limit: Size = usual_limit) -> Suggestions {
  suggest(study, study.question() else panic("no question"), limit)
}

fn suggested(chains: Str, unmeasured: Str = "") -> List<Text> {
  study = sketch(chains, unmeasured: unmeasured)
  suggestions_for(study).sets.map(set => names(study, set))
}

test "a common cause is suggested, and a step on the way isn't" {
  expect suggested("A>X>M>Y A>Y") == ["A"]
}

test "nothing is held where a shared effect closes the path already" {
  expect suggested("X>Y A>X A>M B>M B>Y") == [""]
}

test "holding a shared effect brings in what closes the path that it opens" {
  expect suggested("X>Y A>X A>M B>M B>Y M>X M>Y") == ["A M", "M B"]
}

test "a measured variable further along the path stands in for an unmeasured one" {
  expect suggested("X>Y U>X U>A>Y", unmeasured: "U") == ["A"]
}

test "there's no set if a path has nothing that may be held" {
  expect suggested("X>M>Y U>X U>Y", unmeasured: "U").is_empty()
  expect suggested("Y>X").is_empty()
}

fn subsets(ids: [Id]) -> List<List<Id>> {
  last = ids.last() else return [[]]
  without = subsets(ids[..ids.size - 1])
  without + without.map(set => set + [last])
}

test "it finds just the sets that work and have nothing to spare, out of all subsets" {
  for seed in 0..400 {
    study = textbook.random_study(u64(seed))
    allowed = study.variables.keys().filter(id => {
      study.variables[id].status != :unmeasured
        and study.outcome != id
        and not textbook.is_consequence(study, id)
    })

    working = subsets(allowed).filter(set => not textbook.misleads(study, set))
    minimal = working.filter(set => {
      not working.any(other => other.size < set.size and other.all(id => set.has(id)))
    })

    found = suggestions_for(study)
    expect found.has_all and found.sets.sorted() == minimal.sorted()
    expect found.sets.map(set => set.size).is_sorted()
  }
}

test "it says when it has stopped early" {
  study = sketch("A>X A>B>Y C>X C>D>Y")
  limit = each(1..6)
  found = suggestions_for(study, limit)
  expect found.sets.size == min(limit, 4) and found.has_all == (limit >= 4)
}
