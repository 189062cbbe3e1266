// Alt and Esc while a name is typed, through the real main and its reading of the terminal.
import server/scenarios { HostProcess, becomes_true, read_file_bytes, wait, write_file }
import ./main
import ./saving { press, screen, start }
import ./selecting { coffee, down, saved_study }
import ./sketches { id }

const escape = "\x1b"

fn is_renaming(program: HostProcess, name: Str) -> Bool {
  screen(program).contains("Rename") and screen(program).contains("│ {name}  ")
}

test "Alt and a key do nothing while I type a name, and Esc alone closes the box" with scenarios {
  scenarios.run(main.main, autostart: false, () => {
    write_file("study.json", coffee)
    program = start()
    press(program, "\r", "Rename")
    for key in ["d", "\x7f", "b"] {
      program.type_text("{escape}{key}")
      wait(1s)
      expect is_renaming(program, "Coffee") and read_file_bytes("study.json") == copy coffee
    }

    press(program, " drunk\r", "Does ● Coffee drunk cause")
    study = saved_study()
    expect study.cause == id(study, "Coffee drunk")
    expect study.variables.size == 6 and study.arrows.all.size == 7

    press(program, "{down}nAge{escape}d\r", "‹ Age ›")
    expect saved_study().named("Age") is not none
    press(program, "\r", "Rename")
    program.type_text(escape)
    expect becomes_true(100ms, () => not screen(program).contains("Rename"))
  })
}

test "outside the box, Esc and a quick key are two keys" with scenarios {
  scenarios.run(main.main, autostart: false, () => {
    write_file("study.json", coffee)
    program = start()
    press(program, "s{escape}d", "Deleted Coffee")
    press(program, "u\r", "Rename")
    program.type_text(escape)
    wait(100ms)
    press(program, "d", "Deleted Coffee")
    program.type_text("{escape}\x03")
    expect program.wait_for_exit(5s) == 130
  })
}
