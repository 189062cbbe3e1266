// Studies that are drawn from a seed.
import random
import ../study { Spot, Study }
import ./sketches { sketch }

// Makes a study of 3 to 8 variables, some of which are held or unmeasured.
pub fn random_study(seed: Int, has_selections: Bool = false) -> Study {
  var rng = random.new(u64(seed))
  var names: List<Text> = ["X", "Y"]
  var chains = ""
  var held = ""
  var unmeasured = ""
  for number in 0..=rng.below(6) {
    name = "V{number}"
    names.push(name)
    chains.add("{name} ")
    match rng.below(5) {
      0 => held.add("{name} ")
      1 => unmeasured.add("{name} ")
      else => {}
    }
  }

  // Each arrow goes forward in this order. Half the time, the question's two variables come last,
  // where they have many common causes.
  if rng.below(2) == 0 { rng.shuffle(edit names) } else { names = names[2..] + names[..2] }
  percent = 25 + rng.below(40)
  for at, later in names {
    for earlier in names[..at] {
      if rng.below(100) < percent { chains.add("{earlier}>{later} ") }
    }
  }

  study = sketch(chains, held, unmeasured)
  if has_selections { with_selections(study, seed) } else { study }
}

// Selects on one to three of the variables outside the question, whatever their status was.
fn with_selections(take study: Study, seed: Int) -> Study {
  var rng = random.new(u64(seed) + 1_000_000)
  others = study.variables.keys().filter(id => study.cause != id and study.outcome != id)
  for _ in 0..=rng.below(3) { study.set_status(others[rng.below(others.size)], :selected) }
  study
}

// The variables are spread over a few rows and columns, so that arrows come in from every side.
pub fn scattered_study(seed: Int, has_selections: Bool = false) -> Study {
  var study = random_study(seed, has_selections), rng = random.new(u64(seed))
  for variable in study.variables.keys() {
    study.move(variable, Spot { column: 2 + rng.below(4), row: 1 + rng.below(4) })
  }

  study
}

// Packs 12 variables into three rows, and joins about `percent` of their pairs.
pub fn crowded_study(seed: Int, percent: Int) -> Study {
  var rng = random.new(u64(seed))
  var names = List.filled_by(10, at => "V{at}") + ["X", "Y"]
  var chains = names.join(" ")
  rng.shuffle(edit names)
  for at, later in names {
    for earlier in names[..at] {
      if rng.below(100) < percent { chains.add(" {earlier}>{later}") }
    }
  }

  var study = sketch(chains)
  for at, variable in study.variables.keys() {
    study.move(variable, Spot { column: at % 4, row: at / 4 })
  }

  study
}

// Gives X, Y and four other variables names that often begin or end alike.
pub fn alike_named(seed: Int) -> Study {
  var study = sketch("A B C D"), rng = random.new(u64(seed))
  parts = ["Systolic pressure ", "安静時の収縮期血圧", "at baseline ", "at follow-up ", "at ba…"]
  for variable in study.variables.keys() {
    name = List.filled_by(1 + rng.below(3), _ => "{parts[rng.below(parts.size)]}").join("")
    study.rename(
      variable,
      "Systolic pressure {name}".trim_prefix(parts[rng.below(2)]),
    ) catch :name_taken(_) {}
  }

  study
}
