// These tests run the real main on a simulated machine, where waiting takes no time.
import extra/tui
import server/scenarios {
  HostProcess, becomes_true, main_host, read_file, read_file_bytes, start_command, write_file,
}
import ./main
import ./saved
import ./selecting { down, saved_study, up }
import ./testing/sketches { coffee }

pub fn screen(program: HostProcess) -> Text {
  var pane = tui.Pane.new(80, 24, 0)
  _ = pane.push(program.terminal_output().bytes)
  pane.frame(0).text()
}

// Types the keys, and waits for the screen to show the text.
pub fn press(program: HostProcess, keys: Str, expected: Str) {
  program.type_text(keys)
  expect becomes_true(5s, () => screen(program).contains(expected))
}

pub fn start(arguments: Str = "study.json") -> HostProcess {
  program = start_command(arguments, has_terminal: true)
  press(program, "", "quit")
  program
}

fn saved_names() -> List<Text> {
  saved.decode(read_file("study.json") else return []).variables.map((_, variable) => variable.name)
}

const right = "\x1b[C"

test "each change is saved at once, and is there after a kill" with scenarios {
  scenarios.run(main.main, autostart: false, () => {
    first = start()
    press(first, "nTea\r{right}nSleep\r", "‹Sleep›")
    first.signal(:kill)
    second = start()
    press(second, "d", "Deleted Tea")
    expect saved_names() == ["Sleep"]
    second.type_text("uq")
    expect second.wait_for_exit(5s) == 0 and saved_names() == ["Tea", "Sleep"]
  })
}

test "Ctrl-C isn't a success, and looking makes no file" with scenarios {
  scenarios.run(main.main, autostart: false, () => {
    program = start()
    program.type_text("\x03")
    expect program.wait_for_exit(5s) == 130 and read_file("study.json") is none
  })
}

test "of two copies that change one file together, one saves and the other prints its sketch"
    with scenarios {
  scenarios.run(main.main, autostart: false, () => {
    (first, second) = (start(), start())
    first.type_text("nTea\r")
    second.type_text("nCoffee\r")
    expect becomes_true(
      5s,
      () => [first, second].any(each_copy => screen(each_copy).contains("Not saved")),
    )
    (loser, lost, kept) = if screen(first).contains("Not saved") {
      (first, "Tea", "Coffee")
    } else {
      (second, "Coffee", "Tea")
    }

    loser.type_text("q")
    expect loser.wait_for_exit(5s) == 1 and saved_names() == [kept]
    expect loser.terminal_output().contains("\"name\": \"{lost}\"")
  })
}

test "a full disk is reported, and the sketch is saved once there's room" with scenarios {
  scenarios.run(main.main, autostart: false, () => {
    program = start()
    main_host().edit_disk(disk => disk.free_bytes = 0)
    press(program, "nTea\r", "Not saved")
    main_host().edit_disk(disk => disk.free_bytes = 1 << 20)
    program.type_text("q")
    expect program.wait_for_exit(5s) == 0 and saved_names() == ["Tea"]
  })
}

test "a file that isn't a sketch is left alone" with scenarios {
  scenarios.run(main.main, autostart: false, () => {
    write_file("study.json", "my thesis")
    program = start_command("study.json", has_terminal: true)
    expect program.wait_for_exit(5s) == 1 and read_file("study.json") == "my thesis"
    expect program.terminal_output().contains("isn't a valid sketch")
  })
}

test "e exports the sketch as it is now, over an earlier export" with scenarios {
  scenarios.run(main.main, autostart: false, () => {
    program = start()
    press(program, "nTea\rce", "Choose a cause with c and an outcome")
    press(program, "{right}nSleep\roe", "Exported to ./study.html")
    expect read_file("study.html")?.contains("No path joins") == true
    press(program, "a\x1b[D\r", "1 misleading path")
    press(program, "e", "Exported to")
    expect read_file("study.html")?.contains("Sleep acts on Tea directly") == true
  })
}

test "an export replaces neither the sketch nor any other file" with scenarios {
  scenarios.run(main.main, autostart: false, () => {
    write_file("thesis.html", "<!doctype html>my thesis")
    program = start("study.json --export {each("study.json", "thesis.html")}")
    press(program, "nTea\rc{right}nSleep\roe", "Not exported")
    expect read_file("thesis.html") == "<!doctype html>my thesis"
    expect saved_names() == ["Tea", "Sleep"]
  })
}

test "an undo and a redo are saved at once too" with scenarios {
  scenarios.run(main.main, autostart: false, () => {
    program = start()
    press(program, "nTea\rd", "Deleted Tea")
    press(program, "u", "‹ Tea ›")
    expect saved_names() == ["Tea"]
    press(program, "r", "add a variable")
    expect saved_names().is_empty()
  })
}

test "undoing a deletion puts the file back, byte for byte" with scenarios {
  scenarios.run(main.main, autostart: false, () => {
    write_file("study.json", coffee)
    program = start()
    press(program, "{right}\x1b[3~", "Deleted Blood pressure and its arrows. Press u to undo.")
    expect saved_study().variables.size == 5 and saved_study().arrows.all.size == 5
    program.type_text("uq")
    expect program.wait_for_exit(5s) == 0 and read_file_bytes("study.json") == copy coffee
  })
}

// Returns the rows below the panel, as if they were on one line.
pub fn footer_words(shown: Str) -> Text {
  shown.split_text("╯").last()?.words().list().join(" ") else panic("there's no panel")
}

test "a key that's refused says why until the next key, and leaves the file as it was"
    with scenarios {
  scenarios.run(main.main, autostart: false, () => {
    write_file("study.json", coffee)
    program = start()
    press(program, "n", "is here")
    expect footer_words(screen(program)) == "Coffee is here. Move to an empty spot first."
    press(program, "{down}h", "Move to a variable")
    expect footer_words(screen(program)) == "Move to a variable first, or press n to add one here."
    press(program, "n\r", "A variable needs a name.")
    expect screen(program).contains("New variable")
    program.type_text("\x1b")
    expect becomes_true(1s, () => not screen(program).contains("New variable"))
    press(program, "{up}a{down}\r", "An arrow has to end")
    expect footer_words(screen(program)) == "An arrow has to end at a variable."
    press(program, up, "Enter draw it")
    expect read_file_bytes("study.json") == copy coffee
  })
}

test "the next change after a failed save saves everything, and ends the warning" with scenarios {
  scenarios.run(main.main, autostart: false, () => {
    program = start()
    main_host().edit_disk(disk => disk.free_bytes = 0)
    press(program, "nTea\r", "Not saved")
    main_host().edit_disk(disk => disk.free_bytes = 1 << 20)
    press(program, "{right}nSleep\r", "‹Sleep›")
    expect saved_names() == ["Tea", "Sleep"] and not screen(program).contains("Not saved")
  })
}

test "the export is named after the sketch, and isn't written in the middle of an edit"
    with scenarios {
  scenarios.run(main.main, autostart: false, () => {
    write_file("drafts/tea.json", "")
    program = start("drafts/tea.json")
    press(program, "nTea\rc{right}nSleep\rome\r", "Does ● Tea cause ◎ Sleep?")
    expect read_file("tea.html") is none
    press(program, "e", "Exported to ./tea.html")
    expect read_file("tea.html")?.contains("Does Tea cause Sleep?") == true
  })
}
