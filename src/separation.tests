import ./testing/sketches { id, sketch }

fn kind_of(path: Str, chains: Str, held: Str = "") -> Kind {
  study = sketch(chains, held)
  Gates.new(study.arrows, study.held()).kind(path.words().map(name => id(study, name)))
}

test "holding a common cause closes its path" {
  expect kind_of("X A Y", "A>X A>Y") == :misleading_open
  expect kind_of("X A Y", "A>X A>Y", held: "A") == :misleading_closed
}

test "holding a step on the way closes a causal path" {
  expect kind_of("X M Y", "X>M>Y") == :causal_open
  expect kind_of("X M Y", "X>M>Y", held: "M") == :causal_closed
}

test "holding a shared effect, or a consequence of it, opens its path" {
  chains = "X>C Y>C>D>E A>C"
  expect kind_of("X C Y", chains, held: each("", "A")) == :misleading_closed
  expect kind_of("X C Y", chains, held: each("C", "D", "E")) == :misleading_open
}

test "a path that a shared effect opens can be closed somewhere else" {
  chains = "A>X A>M B>M B>Y"
  expect kind_of("X A M B Y", chains, held: "M") == :misleading_open
  expect kind_of("X A M B Y", chains, held: each("", "M A", "M B")) == :misleading_closed
}

test "an arrow from the outcome to the cause misleads" {
  expect kind_of("X Y", "Y>X") == :misleading_open
}
