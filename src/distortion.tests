import ./testing/random_studies { random_study }
import ./testing/sketches { names, question_of, sketch }
import ./testing/textbook

fn distorting_in(study: Study) -> List<Id> { distorting(study, question_of(study)) }

fn named(chains: Str, selected: Str) -> Text {
  study = sketch(chains, selected: selected)
  names(study, distorting_in(study))
}

test "a step on a causal path distorts, as does a consequence of one or of the outcome" {
  expect named("X>M>Y>D>E M>N", "M E N") == "M E N"
}

test "dropout doesn't distort, and nor does a cause of the cause or of a step" {
  expect named("A>X>M>Y X>Stayed>Replied B>M", "A Stayed Replied B") == ""
}

test "with no causal path, there's no effect to distort" {
  expect named(each("Y>D", "X>D Y>D", "Y>X>D"), "D") == ""
}

test "it agrees with a look at every causal path" {
  for seed in 0..500 {
    study = random_study(seed, has_selections: true)
    expect distorting_in(study) == textbook.distorting(study)
  }
}
