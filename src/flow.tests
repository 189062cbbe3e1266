import ./study { Study }
import ./testing/random_studies { random_study }
import ./testing/sketches { question_of, sketch }
import ./testing/textbook

fn sealed(study: Study) -> Bool {
  is_sealed(Gates.new(study.arrows, study.held()), question_of(study))
}

test "a causal path doesn't count against a diagram, but a common cause does" {
  expect sealed(sketch("X>M>Y"))
  expect not sealed(sketch("X>M>Y A>X A>Y"))
  expect sealed(sketch("X>M>Y A>X A>Y", held: "A"))
}

test "it agrees with a look at every path" {
  for seed in 0..1000 {
    study = random_study(seed)
    if study.held().any(id => textbook.is_consequence(study, id)) {
      expect not (sealed(study) and textbook.misleads(study, study.held()))
    } else {
      expect sealed(study) != textbook.misleads(study, study.held())
    }
  }
}
