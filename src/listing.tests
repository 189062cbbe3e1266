import ./study { Spot, Study }
import ./testing/random_studies { random_study }
import ./testing/sketches { diamonds, names, question_of, sketch }
import ./testing/textbook

fn listing_of(study: Study, limit: Size = usual_limit) -> Listing {
  list_paths(Gates.new(study.arrows, study.held()), question_of(study), limit)
}

test "open misleading paths come first, and closed ones last" {
  study = sketch("X>C Y>C X>Y B>A>X B>Y A>Y")
  expect listing_of(study).trails.map(trail => (names(study, trail.ids), trail.kind)) == [
    ("X A Y", :misleading_open),
    ("X A B Y", :misleading_open),
    ("X Y", :causal_open),
    ("X C Y", :misleading_closed),
  ]
}

test "variables that nothing joins have no paths" {
  expect listing_of(sketch(each("", "A>X B>Y")), each(1, 100)) == Listing {}
}

test "with room for them, it lists every path once, and judges it as the textbook does" {
  for seed in 0..300 {
    study = random_study(seed)
    listing = listing_of(study, 2000)
    expected = textbook.all_paths(study)
    expect listing.has_all and listing.trails.size == expected.size
    expect Set.of(listing.trails.map(trail => trail.ids)) == Set.of(expected)
    for trail in listing.trails {
      expect trail.kind.is_causal == textbook.is_causal(study, trail.ids)
      expect trail.kind.is_open == textbook.is_open(study, study.held(), trail.ids)
    }
  }
}

test "a short list has the shortest open misleading paths, and says what it lacks" {
  limit = 3
  for seed in 0..600 {
    study = random_study(seed)
    listing = listing_of(study, limit)
    paths = textbook.all_paths(study)
    open = paths.filter(path => {
      not textbook.is_causal(study, path) and textbook.is_open(study, study.held(), path)
    })

    listed =
      listing.trails.filter(trail => trail.kind is :misleading_open).map(trail => trail.ids.size)
    expect listed.first_items(limit) == open.map(path => path.size).sorted().first_items(limit)
    expect listing.has_all_open_misleading == (open.size <= limit)
    expect listing.has_all == (paths.size <= limit)
  }
}

test "one long open path is found among a million shorter closed ones" {
  var chain = "A0"
  for at in 1..50 { chain.add(">A{at}") }
  listing = listing_of(sketch("{diamonds("H", "Y", 20)} H>X A0>X {chain}>Y", held: "H"), 5)
  expect listing.trails.count(trail => trail.kind is :misleading_open) == 1
  expect listing.has_all_open_misleading and not listing.has_all
}

test "the search gives up, and says so, among a million walks that cross themselves" {
  listing = listing_of(sketch("{diamonds("X", "Y", 20)} J20>D", held: "D"), 5)
  expect listing.trails.all(trail => trail.kind is :causal_open)
  expect not listing.has_all_open_misleading
}

test "a short list has the shortest causal paths, and the shortest of any kind" {
  limit = 2
  for seed in 0..300 {
    study = random_study(seed)
    listed = listing_of(study, limit).trails.map(trail => trail.ids)
    paths = textbook.all_paths(study)
    expect shortest_sizes(listed, limit) == shortest_sizes(paths, limit)
    expect shortest_sizes(listed.filter(path => textbook.is_causal(study, path)), limit)
      == shortest_sizes(paths.filter(path => textbook.is_causal(study, path)), limit)
  }
}

fn shortest_sizes(paths: [List<Id>], limit: Size) -> List<Int> {
  copy paths.map(path => Int(path.size)).sorted().first_items(limit)
}

// Asks about a new cause, which leads to the old one by 16 routes.
fn with_earlier_cause(take study: Study) -> Study {
  var later = study.cause else panic("no question")
  for row in 1..=4 {
    earlier = study.add("Fork {row}", Spot { column: 0, row })
    for column in 1..=2 {
      between = study.add("Route {row} {column}", Spot { column, row })
      study.connect(Arrow { from: earlier, to: between })
      study.connect(Arrow { from: between, to: later })
    }

    later = earlier
  }

  study.set_cause(later)
  study
}

test "whatever is held, and however short the list, it has an open misleading path if any exists" {
  for seed in 0..150 {
    var study = with_earlier_cause(random_study(seed))
    for id in study.variables.keys().filter(each_id => study.name(each_id).starts_with("V")) {
      study.set_status(id, :measured)
      study.hold_only([id])
      expect listing_of(study, 1).trails.any(trail => trail.kind is :misleading_open)
        == textbook.misleads(study, [id])
    }
  }
}
