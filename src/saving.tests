// When the sketch is saved, and what happens if it can't be, through the real main.
import server/scenarios { becomes_true, main_host, read_file_bytes }
import ./main
import ./testing/driver { press, saved_names, saved_study, screen, start, start_on_coffee }
import ./testing/sketches { coffee }

test "each change is saved at once, and is there after a kill" with scenarios {
  scenarios.run(main.main, autostart: false, () => {
    first = start()
    press(first, "nTea\r→nSleep\r", "‹Sleep›")
    first.signal(:kill)
    second = start()
    press(second, "d", "Deleted Tea")
    expect saved_names() == ["Sleep"]
    second.type_text("uq")
    expect second.wait_for_exit(5s) == 0 and saved_names() == ["Tea", "Sleep"]
  })
}

test "an undo and a redo are saved at once too" with scenarios {
  scenarios.run(main.main, autostart: false, () => {
    program = start()
    press(program, "nTea\rd", "Deleted Tea")
    press(program, "u", "‹ Tea ›")
    expect saved_names() == ["Tea"]
    press(program, "r", "add a variable")
    expect saved_names().is_empty()
  })
}

test "undoing a deletion puts the file back, byte for byte" with scenarios {
  scenarios.run(main.main, autostart: false, () => {
    program = start_on_coffee()
    press(program, "→\x1b[3~", "Deleted Blood pressure and its arrows. Press u to undo.")
    expect saved_study().variables.size == 5 and saved_study().arrows.all.size == 5
    program.type_text("uq")
    expect program.wait_for_exit(5s) == 0 and read_file_bytes("study.json") == copy coffee
  })
}

test "the next change after a failed save saves everything, and ends the warning" with scenarios {
  scenarios.run(main.main, autostart: false, () => {
    program = start()
    main_host().edit_disk(disk => disk.free_bytes = 0)
    press(program, "nTea\r", "Not saved")
    main_host().edit_disk(disk => disk.free_bytes = 1 << 20)
    press(program, "→nSleep\r", "‹Sleep›")
    expect saved_names() == ["Tea", "Sleep"] and not screen(program).contains("Not saved")
  })
}

test "of two copies that change one file together, one saves and the other prints its sketch"
    with scenarios {
  scenarios.run(main.main, autostart: false, () => {
    (first, second) = (start(), start())
    first.type_text("nTea\r")
    second.type_text("nCoffee\r")
    expect becomes_true(
      5s,
      () => [first, second].any(each_copy => screen(each_copy).contains("Not saved")),
    )
    (loser, lost, kept) = if screen(first).contains("Not saved") {
      (first, "Tea", "Coffee")
    } else {
      (second, "Coffee", "Tea")
    }

    loser.type_text("q")
    expect loser.wait_for_exit(5s) == 1 and saved_names() == [kept]
    expect loser.terminal_output().contains("\"name\": \"{lost}\"")
  })
}
