import ./testing/random_studies { random_study }
import ./testing/sketches { analyzed, sketch }
import ./testing/textbook

test "there's no analysis without a question" { expect analyze(Study.new()) is none }

test "a held consequence spoils the verdict, even with no misleading path" {
  expect analyze(sketch("X>M>Y>D"))?.verdict == :clear
  expect analyze(sketch("X>M>Y>D", held: each("M", "D")))?.verdict == :holds_consequence
}

test "open paths come first, then a distortion, then a held consequence" {
  chains = "X>M>Y A>X A>Y X>Stayed X>D"
  expect analyze(sketch(chains, held: "D", selected: "M"))?.verdict == :misled
  expect analyze(sketch(chains, held: "A D", selected: "M"))?.verdict == :distorted
  expect analyze(sketch(chains, held: "A D", selected: "Stayed"))?.verdict == :holds_consequence
  expect analyze(sketch(chains, held: "A", selected: "Stayed"))?.verdict == :clear
}

test "the verdict and each path's kind are the textbook's, and a path is listed to show what misleads" {
  (has_selections, study_count, verdict_count) = each((false, 300, 3), (true, 1500, 4))
  var verdicts = Set<Text>()
  for seed in 0..study_count {
    study = random_study(seed, has_selections)
    found = analyzed(study)
    verdicts.add(found.verdict.name)
    expect found.verdict.name == textbook.verdict(study)
    expect (found.verdict is :misled)
      == found.listing.trails.any(trail => trail.kind is :misleading_open)
    for trail in found.listing.trails {
      expect trail.kind.is_open == textbook.is_open(study, study.held(), trail.ids)
    }
  }

  expect verdicts.size == verdict_count
}

test "a held or selected shared effect is shown as opening a path, behind thousands of causal ones" {
  chains = "{sketches.diamonds("X", "Y", 14)} J14>D Y>A>B>D"
  study = each(sketch(chains, held: "D"), sketch(chains, selected: "D"))
  found = analyzed(study)
  expect found.verdict is :misled
  expect sketches.names(study, found.listing.trails[0].ids).ends_with("J14 D B A Y")
}

test "the selection is called the obstacle just when there would be a set without it" {
  var undistorted_obstacles = 0
  for seed in 0..1500 {
    study = random_study(seed, has_selections: true)
    found = analyzed(study)
    expect found.is_selection_obstacle == textbook.is_selection_obstacle(study)
    if found.is_selection_obstacle and found.distorting.is_empty() { undistorted_obstacles += 1 }
  }

  expect undistorted_obstacles > 0
}
