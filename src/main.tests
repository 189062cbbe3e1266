// Starting the program, and README.md's example. saving.tests, exporting.tests and quitting.tests
// have the rest of what main does.
import server/scenarios { read_file, start_command, write_file }
import ./testing/driver { start_on_coffee }
import ./testing/keyboard { key_codes }
import ./testing/sketches { volunteers }

test "it says so if there's no terminal" with scenarios {
  scenarios.run(main, autostart: false, () => {
    program = start_command("study.json")
    expect program.wait_for_exit(5s) == 1 and program.stderr().contains("can't use the terminal")
  })
}

test "a file that isn't a sketch is left alone" with scenarios {
  scenarios.run(main, autostart: false, () => {
    write_file("study.json", "my thesis")
    program = start_command("study.json", has_terminal: true)
    expect program.wait_for_exit(5s) == 1 and read_file("study.json") == "my thesis"
    expect program.terminal_output().contains("isn't a valid sketch")
  })
}

test "a file whose cause is selected is left alone" with scenarios {
  scenarios.run(main, autostart: false, () => {
    (before, some(after)) = saved.encode(volunteers()).cut_text("measured") else panic("no status")
    write_file("study.json", "{before}selected{after}")
    program = start_command("study.json", has_terminal: true)
    expect program.wait_for_exit(5s) == 1 and read_file("study.json") == "{before}selected{after}"
    expect program.terminal_output().contains("Exercise is part of the question")
  })
}

test "the example does what README.md says" with scenarios {
  scenarios.run(main, autostart: false, () => {
    program = start_on_coffee()
    program.type_text(key_codes("s\r↓→heq"))
    expect program.wait_for_exit(5s) == 0
    page = read_file("study.html") else panic("there's no export")
    expect page.contains("1 misleading path is open.</strong> Held fixed: Smoking and In hospital.")
    expect page.contains("and holding it fixed opens the path there")
  })
}
