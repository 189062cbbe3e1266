// What becomes of the terminal and the sketch when the program ends, through the real main.
import sockets { FakeSignals }
import system { FakeDisk, FakeEnv, FakeLog, FakeStdin, FakeStdout }
import unix { FakeTerminal }
import server/scenarios {
  HostProcess, main_host, read_file, read_file_bytes, remove_file, wait, write_file,
}
import ./main
import ./saved
import ./study { Study }
import ./testing/driver { press, saved_names, saved_study, start, start_on_coffee }
import ./testing/keyboard { ctrl_c }
import ./testing/screens { all_closed }
import ./testing/sketches { coffee, id, names }

// This one calls main on fakes, which can say what state the terminal is left in.
test "the terminal is put back after q, Ctrl-C or SIGTERM, and only q is a success"
    with Env = FakeEnv { vars: Map(), arguments: ["study.json"] },
      Fs, Disk, FileInfo, FileControl = FakeDisk.new(),
      Log = FakeLog.new(),
      Signals = FakeSignals.new(),
      Stdin = FakeStdin { input: [], stays_open: true },
      Stdout, Console = FakeStdout.new(),
      Terminal = FakeTerminal.new() {
  run_as_written()  // If the key or the signal were lost, the program would rightly keep running.
  match each("q", "Ctrl-C", "SIGTERM") {
    "q" => {
      Stdin.after(1s, "nAge\r")
      Stdin.after(2s, "q")
      expect main.main() == 0 and Stdout.out.contains("Age")
    }
    "Ctrl-C" => {
      Stdin.after(1s, ctrl_c)
      expect main.main() == 130
    }
    else => {
      Signals.after(1s, :term)
      _ = main.main()
      expect Signals.exit_signal == :term
    }
  }

  expect Terminal.mode is :normal
}

test "Ctrl-C isn't a success, and looking makes no file" with scenarios {
  scenarios.run(main.main, autostart: false, () => {
    program = start()
    program.type_text(ctrl_c)
    expect program.wait_for_exit(5s) == 130 and read_file("study.json") is none
  })
}

test "a full disk is reported, and the sketch is saved once there's room" with scenarios {
  scenarios.run(main.main, autostart: false, () => {
    program = start()
    main_host().edit_disk(disk => disk.free_bytes = 0)
    press(program, "nTea\r", "Not saved")
    main_host().edit_disk(disk => disk.free_bytes = 1 << 20)
    program.type_text("q")
    expect program.wait_for_exit(5s) == 0 and saved_names() == ["Tea"]
  })
}

// Returns what the program printed after it gave the screen back.
fn printed(program: HostProcess) -> Text {
  output = program.terminal_output()
  after = output.cut_text("\x1b[?1049l").1 else panic("it still has the screen")
  after.replace("\r\n", "\n")
}

fn printed_study(program: HostProcess) -> Study {
  text = printed(program)
  first = text.find('{') else panic("no sketch is printed")
  last = text.find_last('}') else panic("the sketch doesn't end")
  saved.decode(text[first..=last])
}

fn add_age_and_hold_smoking() -> HostProcess {
  program = start_on_coffee()
  press(program, "↓nAge\rs\r", all_closed)
  program
}

fn has_age_and_holds_smoking(study: Study) -> Bool {
  study.named("Age") is not none and names(study, study.held()) == "Smoking"
}

test "a file that was replaced or cut after my last change is left alone, and my sketch is printed"
    with scenarios {
  scenarios.run(main.main, autostart: false, () => {
    program = add_age_and_hold_smoking()
    theirs = coffee[..each(coffee.size, 8)]
    write_file("study.json", theirs)
    program.type_text(each("q", ctrl_c))
    expect program.wait_for_exit(5s) == 1 and read_file_bytes("study.json") == copy theirs
    expect has_age_and_holds_smoking(printed_study(program))
    expect printed(program).contains("something else has changed study.json")
  })
}

test "a file that was deleted is written again, and one that I only looked at is left alone"
    with scenarios {
  scenarios.run(main.main, autostart: false, () => {
    (key, code) = each(("q", 0), (ctrl_c, 130))
    program = add_age_and_hold_smoking()
    remove_file("study.json")
    program.type_text(key)
    expect program.wait_for_exit(5s) == code and printed(program) == ""
    expect has_age_and_holds_smoking(saved_study())

    looking = start()
    write_file("study.json", "my thesis")
    looking.type_text(key)
    expect looking.wait_for_exit(5s) == code and printed(looking) == ""
    expect read_file("study.json") == "my thesis"
  })
}

// A rename adds an s to the name of the cause. The other steps are done from outside.
type Step = rename | undo | delete | replace(Replacement)
type Steps = List<Step> where it.size <= 6
type Ending = q | ctrl_c | terminate | hang_up

table Replacement | contents: Str {
  other_sketch    | `{"variables":[],"arrows":[]}`
  damaged         | `{"cause"`
  empty           | ""
}

fn end(program: HostProcess, ending: Ending) -> Int? {
  match ending {
    :q => program.type_text("q")
    :ctrl_c => program.type_text(ctrl_c)
    :terminate => program.signal(:term)
    :hang_up => program.signal(:hup)
  }

  program.wait_for_exit(5s)
}

test "however it ends, a changed sketch is in my file or printed, and nobody's change is overwritten" (
  steps: Steps,
  ending: Ending,
) with scenarios {
  scenarios.run(main.main, autostart: false, () => {
    program = start_on_coffee()
    var renames = 0, has_changed = false, last_outside: Step? = none
    for step in steps {
      match step {
        :rename => {
          program.type_text("\rs\r")
          (renames, has_changed) = (renames + 1, true)
        }
        :undo => {
          program.type_text("u")
          if renames > 0 { renames -= 1 }
        }
        :delete => remove_file("study.json")
        :replace(replacement) => write_file("study.json", replacement.contents)
      }

      if step is :delete | :replace(_) { last_outside = step }
      wait(1s)
    }

    var mine = saved.decode(coffee)
    mine.rename(id(mine, "Coffee"), "Coffee{"s".repeat(renames)}")
    code = end(program, ending)
    if last_outside is some(:replace(replacement)) {
      expect read_file("study.json") == "{replacement.contents}"
      if has_changed { expect printed_study(program) == mine }
    } else if has_changed or last_outside is none {
      expect saved_study() == mine
    } else {
      expect read_file("study.json") is none
    }

    is_printed = has_changed and last_outside is some(:replace(_))
    expect (printed(program) != "") == is_printed
    expect code == match ending {
      :q => if is_printed { 1 } else { 0 }
      :ctrl_c => if is_printed { 1 } else { 130 }
      :terminate => 143
      :hang_up => 129
    }
  })
}
