// A study as JSON, which a person can read and edit too. It's read back through the same calls that
// the keys use, so a file can't hold what the screen would refuse.
import json { Json }
import ./arrows { Arrow, Id }
import ./explain
import ./study { Coordinate, Refusal, Spot, Study }

type SavedStatus = measured | held | unmeasured | selected

data SavedVariable {
  name: Text,
  column: Coordinate,
  row: Coordinate,
  status: SavedStatus = :measured,
}

data SavedArrow { from: Text, to: Text }

data SavedStudy {
  cause: Text?,
  outcome: Text?,
  variables: List<SavedVariable>,
  arrows: List<SavedArrow>,
}

SavedStudy is Json { is_saved = true }

pub data Invalid { reason: Text }

pub fn encode(study: Study) -> Text {
  variables = study.variables.map((_, variable) => SavedVariable {
    name: variable.name,
    column: variable.spot.column,
    row: variable.spot.row,
    status: match variable.status {
      :measured => :measured
      :held => :held
      :unmeasured => :unmeasured
      :selected => :selected
    },
  })

  saved = SavedStudy {
    cause: study.cause.map(id => "{study.name(id)}"),
    outcome: study.outcome.map(id => "{study.name(id)}"),
    variables,
    arrows: study.arrows.all.map(arrow => SavedArrow {
      from: study.name(arrow.from),
      to: study.name(arrow.to),
    }),
  }

  json.pretty(json.encode(saved)) + "\n"
}

pub fn decode(bytes: [u8]) -> Study {
  saved = json.decode_saved<SavedStudy>(bytes) catch e { fail Invalid { reason: "{e}" } }
  var study = Study.new()
  restore(edit study, saved) catch Refusal(refusal) {
    fail Invalid { reason: explain.refusal(study, refusal) }
  }

  study
}

fn find(ids: Map<Text, Id>, name: Str) -> Id {
  ids.get(name) else fail Invalid { reason: "There's no variable called {name}." }
}

fn restore(edit study: Study, saved: SavedStudy) {
  var ids = Map<Text, Id>()
  for variable in saved.variables {
    ids[variable.name] =
      study.add(variable.name, Spot { column: variable.column, row: variable.row })
  }

  for arrow in saved.arrows {
    study.connect(Arrow { from: find(ids, arrow.from), to: find(ids, arrow.to) })
  }

  if saved.cause is not none and saved.cause == saved.outcome {
    fail Invalid { reason: "The cause and the outcome are the same variable." }
  }

  if saved.cause is some(name) { study.set_cause(find(ids, name)) }
  if saved.outcome is some(name) { study.set_outcome(find(ids, name)) }
  for variable in saved.variables {
    match variable.status {
      :measured => {}
      :held => study.set_status(ids[variable.name], :held)
      :unmeasured => study.set_status(ids[variable.name], :unmeasured)
      :selected => study.set_status(ids[variable.name], :selected)
    }
  }
}
