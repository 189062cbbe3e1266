// Worked cases of selection, through the real main: its keys, its screen, its file and its export.
import server/scenarios { HostProcess }
import ./main
import ./testing/driver { export, press, saved_study, screen, start, start_on, start_on_coffee }
import ./testing/pages { sets }
import ./testing/screens { about_sample, all_closed, one_open }
import ./testing/sketches { renamed, sketch, volunteers }

fn explanation(page: [Text], heading: Str) -> Str {
  block = page.first_where(block => block.starts_with("{heading}\n")) else panic("no {heading}")
  block.cut('\n').1 else panic("it isn't explained")
}

const either_cause: List<Text> = ["Hold only Education fixed", "Hold only Family history fixed"]

test "volunteering opens a path, which either of its causes closes" with scenarios {
  scenarios.run(main.main, autostart: false, () => {
    program = start_on(volunteers())
    expect screen(program).contains(all_closed) and not screen(program).contains("sample")
    press(program, "→→i", one_open)
    path = `Exercise ← Education → {Volunteer} ← Family history → Dementia`
    page = export(program)
    expect sets(page) == either_cause
    expect explanation(page, "{path} (misleading, open)")
      == "Volunteer is a shared effect of Education and Family history, and the selection on Volunteer opens the path there. That can link Exercise and Dementia even if Exercise has no effect. To close it, hold Education or Family history fixed."

    press(program, "s\r", all_closed)
    expect screen(program).contains(about_sample)
    expect saved_study() == volunteers(held: "Education", selected: "Volunteer")
    expect export(program)[0]
      == "{all_closed} Held fixed: Education. Selected on: Volunteer. {about_sample}"
  })
}

test "with neither cause of volunteering measured, the selection is the obstacle" with scenarios {
  scenarios.run(main.main, autostart: false, () => {
    program = start_on(volunteers(unmeasured: "Education F", selected: "Volunteer"))
    expect screen(program).contains(one_open) and screen(program).contains("is the obstacle.")
    page = export(program)
    expect sets(page).is_empty()
      and page.any(block => block.ends_with("The selection is the obstacle."))
  })
}

test "no release is offered where a selection would keep the path open" with scenarios {
  scenarios.run(main.main, autostart: false, () => {
    program = start_on(volunteers("Volunteer>Replied", held: "Volunteer", selected: "Replied"))
    expect screen(program).contains(one_open)
    page = export(program)
    expect sets(page) == ["Keep Volunteer fixed, and also hold Education"] + either_cause
    expect not page.any(block => block.contains("release"))
    press(program, "s↓↓\r", all_closed)
    expect saved_study() == volunteers("Volunteer>Replied", held: "F", selected: "Replied")
  })
}

test "dropout can be repaired, and brings no warning unless it's held" with scenarios {
  scenarios.run(main.main, autostart: false, () => {
    study = sketch("X>Y X>Stayed Severity>Stayed Severity>Y", selected: "Stayed")
    program = start_on(renamed(study, [("X", "Drug"), ("Y", "Recovery")]))
    expect screen(program).contains(`misleading, open    Drug → {Stayed} ← Severity → Recovery`)
    expect sets(export(program)) == ["Hold only Severity fixed"]
    press(program, "s\r", all_closed)
    expect not screen(program).contains("bias")
      and not export(program).any(block => block.contains("bias"))
    press(program, "→→ih", "A consequence of Drug is held fixed.")
  })
}

// Checks that the screen and the export name this variable as distorting, and suggest no set.
fn expect_distortion(program: HostProcess, name: Str) {
  page = export(program)
  expect sets(page).is_empty() and not screen(program).contains("Suggested")
  for sentence in [
    "Selecting on {name} distorts the effect.",
    "Holding others fixed can't repair it.",
  ] {
    expect screen(program).contains(sentence) and page.has(sentence)
  }
}

test "studying hospital patients distorts the effect, even with no path open" with scenarios {
  scenarios.run(main.main, autostart: false, () => {
    program = start_on_coffee()
    press(program, "s\r", all_closed)
    press(program, "↓→i", one_open)
    expect screen(program).contains(`misleading, open    Coffee → {In hospital} ← Heart disease`)
    expect_distortion(program, "In hospital")
    press(program, "←↑a↓→\r", "The selection distorts the effect.")
    expect not screen(program).contains("misleading, open")
    expect_distortion(program, "In hospital")
  })
}

test "selecting on a step of the causal path distorts the effect" with scenarios {
  scenarios.run(main.main, autostart: false, () => {
    program = start_on_coffee()
    press(program, "s\r→i", "The selection distorts the effect.")
    expect_distortion(program, "Blood pressure")
    page = export(program)
    expect not page.any(block => block.contains(", open)"))
    expect explanation(page, `Coffee → {Blood pressure} → Heart disease (causal, closed)`)
      .ends_with("The selection on Blood pressure hides this part of the effect.")
  })
}

test "selecting on an unmeasured common cause closes its path" with scenarios {
  scenarios.run(main.main, autostart: false, () => {
    study = sketch("Region>X>Y Region>Y Age>X Age>Y", unmeasured: "Region")
    program = start_on(renamed(study, [("X", "Training"), ("Y", "Pay")]))
    expect screen(program).contains("2 misleading paths are open.")
      and sets(export(program)).is_empty()
    press(program, "→→i", one_open)
    page = export(program)
    expect sets(page) == ["Hold only Age fixed"]
    expect explanation(page, `Training ← {Region} → Pay (misleading, closed)`)
      .ends_with("The selection on Region closes it.")
  })
}

test "a selection survives other marks and a restart, and can be taken off and put back"
    with scenarios {
  scenarios.run(main.main, autostart: false, () => {
    first = start_on(volunteers())
    press(first, "→→i", one_open)
    for key in ["h", "x", "c", "o"] {
      press(first, "←←i", "Exercise is part of the question, so it can't be selected on.")
      press(first, "→→{key}", "Volunteer is selected on, so it can't be")
      expect saved_study() == volunteers(selected: "Volunteer")
    }

    first.type_text("q")
    expect first.wait_for_exit(5s) == 0
    second = start()
    press(second, "→→", `{Volunteer}`)
    press(second, "i", "‹Volunteer›")
    expect saved_study() == volunteers()
    press(second, "u", `{Volunteer}`)
    expect saved_study() == volunteers(selected: "Volunteer")
  })
}
