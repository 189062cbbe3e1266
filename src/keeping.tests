// Worked cases of the set that keeps what's held, through the real main.
import server/scenarios { HostProcess, read_file }
import ./arrows { Arrow }
import ./main
import ./saved
import ./study { Spot, Study }
import ./testing/driver { export, press, saved_study, screen, start_on }
import ./testing/pages { sets }
import ./testing/screens { all_closed, one_open }
import ./testing/sketches { coffee, id, names, renamed, sketch, volunteers }

// Age is to the right of Heart disease, and Smoking is above Blood pressure.
fn coffee_with_age(held: [Str]) -> Study {
  var study = saved.decode(coffee)
  age = study.add("Age", Spot { column: 3, row: 1 })
  study.connect(Arrow { from: age, to: id(study, "Heart disease") })
  study.hold_only(held.map(name => id(study, name)))
  study
}

fn saved_holds() -> Text { names(saved_study(), saved_study().held()) }

// Checks that the export and the `s` list have just these sets, in this order, and leaves the list
// open.
fn expect_sets(program: HostProcess, expected: [Str]) {
  expect sets(export(program)) == expected.map(words => "{words}")
  press(program, "s", "Suggested sets")
  below_title = screen(program).cut_text("Suggested sets").1 else panic("it isn't open")
  lines = below_title.cut_text("Esc close").0
    .lines()
    .filter(line => line.contains("Keep ") or line.contains("Hold "))
  expect lines.size == expected.size and every at, line in lines { line.contains(expected[at]) }
}

test "Age is kept and Smoking is added, or else only Smoking is held" with scenarios {
  scenarios.run(main.main, autostart: false, () => {
    program = start_on(coffee_with_age(["Age"]))
    expect screen(program).contains(one_open)
    expect screen(program).contains("Suggested (press s): Keep Age fixed, and also hold Smoking.")
    expect_sets(program, ["Keep Age fixed, and also hold Smoking", "Hold only Smoking fixed"])
    press(program, "\r", all_closed)
    expect saved_holds() == "Smoking Age"
    press(program, "u", one_open)
    expect saved_holds() == "Age"
    press(program, "s↓\r", all_closed)
    expect saved_holds() == "Smoking"
  })
}

test "with enough held already, the first set adds nothing and changes nothing" with scenarios {
  scenarios.run(main.main, autostart: false, () => {
    program = start_on(coffee_with_age(["Smoking", "Age"]))
    before = read_file("study.json")
    expect_sets(program, ["Keep Smoking and Age fixed, and add nothing", "Hold only Smoking fixed"])
    press(program, "\ru", "There's nothing to undo.")
    expect read_file("study.json") == before

    press(program, "→→→h←←↑h", one_open)
    expect saved_holds() == ""
    expect export(program)
      .has("Each of these closes every misleading path, and has nothing to spare.")
    expect_sets(program, ["Hold only Smoking fixed"])
  })
}

test "a Hold only set that keeps what's held is listed once, and with no set it stays"
    with scenarios {
  scenarios.run(main.main, autostart: false, () => {
    study = sketch("Region>X>Y Region>Y Age>X Age>Y", held: "Age")
    program = start_on(renamed(study, [("X", "Training"), ("Y", "Pay")]))
    expect_sets(program, ["Keep Age fixed, and also hold Region"])
    press(program, "\x1b", one_open)

    no_set = "No set of variables that may be held closes every misleading path."
    press(program, "→→xs", no_set)
    page = export(program)
    expect sets(page).is_empty() and page.has(no_set) and saved_holds() == "Age"
  })
}

fn tutoring(chains: Str, held: Str) -> Study {
  renamed(sketch(chains, held), [("X", "Tutoring"), ("Y", "Grades")])
}

test "nothing is added whose work is done by what's kept" with scenarios {
  scenarios.run(main.main, autostart: false, () => {
    study = tutoring("Wealth>School>X>Y Wealth>Y Age>X Age>Y Sex>Y", held: "School Sex")
    expect_sets(start_on(study), [
      "Keep School and Sex fixed, and also hold Age",
      "Hold only Wealth and Age fixed",
      "Hold only School and Age fixed",
    ])
  })
}

test "the smallest addition is chosen" with scenarios {
  scenarios.run(main.main, autostart: false, () => {
    study = tutoring("School>X>Y Books>X Wealth>School Wealth>Books Wealth>Y Sex>Y", held: "Sex")
    expect_sets(start_on(study), [
      "Keep Sex fixed, and also hold Wealth",
      "Hold only Wealth fixed",
      "Hold only School and Books fixed",
    ])
  })
}

test "the addition closes what a selection opens, and the selection stays" with scenarios {
  scenarios.run(main.main, autostart: false, () => {
    program = start_on(volunteers("Age>Y", held: "Age", unmeasured: "F", selected: "Volunteer"))
    expect_sets(program, ["Keep Age fixed, and also hold Education", "Hold only Education fixed"])
    press(program, "\r", all_closed)
    expect saved_study()
      == volunteers("Age>Y", held: "Education Age", unmeasured: "F", selected: "Volunteer")
  })
}

test "no set keeps a consequence of the cause, and the rest is kept once it's released"
    with scenarios {
  scenarios.run(main.main, autostart: false, () => {
    program = start_on(coffee_with_age(["Blood pressure", "Age"]))
    expect screen(program).contains("Suggested (press s): Hold only Smoking fixed.")
    expect_sets(program, ["Hold only Smoking fixed"])
    press(program, "\x1b", one_open)
    press(program, "→h", "Suggested (press s): Keep Age fixed, and also hold Smoking.")
  })
}

test "no set keeps a shared effect whose path nothing else can close" with scenarios {
  scenarios.run(main.main, autostart: false, () => {
    study = sketch("X>Y A>X A>M B>M B>Y Age>Y", held: "M Age", unmeasured: "A B")
    expect_sets(start_on(study), ["Hold nothing fixed"])
  })
}
