// Where and when the page is written, through the real main. report.tests has what it says.
import server/scenarios { read_file, write_file }
import ./main
import ./testing/driver { press, saved_names, start }

test "e exports the sketch as it is now, over an earlier export" with scenarios {
  scenarios.run(main.main, autostart: false, () => {
    program = start()
    press(program, "nTea\rce", "Choose a cause with c and an outcome")
    press(program, "→nSleep\roe", "Exported to ./study.html")
    expect read_file("study.html")?.contains("No path joins") == true
    press(program, "a←\r", "1 misleading path")
    press(program, "e", "Exported to")
    expect read_file("study.html")?.contains("Sleep acts on Tea directly") == true
  })
}

test "the export is named after the sketch, and isn't written in the middle of an edit"
    with scenarios {
  scenarios.run(main.main, autostart: false, () => {
    write_file("drafts/tea.json", "")
    program = start("drafts/tea.json")
    press(program, "nTea\rc→nSleep\rome\r", "Does ● Tea cause ◎ Sleep?")
    expect read_file("tea.html") is none
    press(program, "e", "Exported to ./tea.html")
    expect read_file("tea.html")?.contains("Does Tea cause Sleep?") == true
  })
}

test "an export replaces neither the sketch nor any other file" with scenarios {
  scenarios.run(main.main, autostart: false, () => {
    write_file("thesis.html", "<!doctype html>my thesis")
    program = start("study.json --export {each("study.json", "thesis.html")}")
    press(program, "nTea\rc→nSleep\roe", "Not exported")
    expect read_file("thesis.html") == "<!doctype html>my thesis"
    expect saved_names() == ["Tea", "Sleep"]
  })
}
