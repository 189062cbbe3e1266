// The box in which a name is typed. Alt and Esc are also tried through the real main, since they
// depend on how it reads the terminal.
import server/scenarios { HostProcess, becomes_true, read_file_bytes, wait }
import ./main
import ./saved
import ./study { Study }
import ./testing/driver { press, saved_study, screen, start_on_coffee }
import ./testing/keyboard { ctrl_c, escape, key_codes }
import ./testing/sketches { coffee, id, sketch }
import ./testing/trial { Trial }

test "a name that's refused stays to be corrected, and its letters aren't taken for commands" {
  var trial = Trial.new(Study.new())
  expect trial.press("nquad\r→nQuad\r").contains("There's already a variable called quad.")
  expect trial.press("s\r").contains("‹Quads›") and not trial.session.has_quit()
  expect trial.press("\r\x7f\x7f\r").contains("‹ Qua ›")
}

test "the reason that a name is refused stays after Alt and a key, and goes with Esc" {
  var trial = Trial.new(sketch("X>Y"))
  refused = trial.press("↓nX\r")
  expect refused.contains("already a variable") and trial.press("\x1bd") == refused
  expect not trial.press("\x1b").contains("already a variable") and trial.app.mode is :browsing
}

fn is_renaming(program: HostProcess, name: Str) -> Bool {
  screen(program).contains("Rename") and screen(program).contains("│ {name}  ")
}

test "Alt and a key do nothing while I type a name, and Esc alone closes the box" with scenarios {
  scenarios.run(main.main, autostart: false, () => {
    program = start_on_coffee()
    press(program, "\r", "Rename")
    for key in ["d", "\x7f", "b"] {
      program.type_text("{escape}{key}")
      wait(1s)
      expect is_renaming(program, "Coffee") and read_file_bytes("study.json") == copy coffee
    }

    press(program, " drunk\r", "Does ● Coffee drunk cause")
    study = saved_study()
    expect study.cause == id(study, "Coffee drunk")
    expect study.variables.size == 6 and study.arrows.all.size == 7

    press(program, "↓nAge{escape}d\r", "‹ Age ›")
    expect saved_study().named("Age") is not none
    press(program, "\r", "Rename")
    program.type_text(escape)
    expect becomes_true(100ms, () => not screen(program).contains("Rename"))
  })
}

test "Alt-Esc, which is Esc twice at once, closes the box and keeps the old name" with scenarios {
  scenarios.run(main.main, autostart: false, () => {
    program = start_on_coffee()
    press(program, "\rxyz", "Coffeexyz")
    program.type_text("{escape}{escape}")
    wait(1s)
    expect not screen(program).contains("Rename")
      and screen(program).contains("Does ● Coffee cause")
    expect read_file_bytes("study.json") == copy coffee
  })
}

test "outside the box, Esc and a quick key are two keys" with scenarios {
  scenarios.run(main.main, autostart: false, () => {
    program = start_on_coffee()
    press(program, "s{escape}d", "Deleted Coffee")
    press(program, "u\r", "Rename")
    program.type_text(escape)
    wait(100ms)
    press(program, "d", "Deleted Coffee")
    program.type_text("{escape}{ctrl_c}")
    expect program.wait_for_exit(5s) == 130
  })
}

const commands = "namcohxidsure?q"

// Up, Left in both its forms, Home, Delete, Shift-Tab, F1 and a letter of two bytes.
const long_keys: List<Text> = [
  "\x1b[A", "\x1b[D", "\x1bOD", "\x1b[H", "\x1b[3~", "\x1b[Z", "\x1bOP", "é",
]

// Some terminals send Alt with Left, Right, Home or Delete as a code of its own.
const alt_codes: List<Text> = ["\x1b[1;3D", "\x1b[1;3C", "\x1b[1;3H", "\x1b[3;3~"]

// Alt-Esc is Esc twice, which closes the box.
const alt_keys: List<Text> = (List.filled_by(128, code => "{Char(u8(code))}") + long_keys)
    .filter(key => key != escape)
    .map(key => "{escape}{key}")
  + alt_codes

// A number picks one of the commands' letters, or one of the keys with Alt.
type Stroke = letter(u8) | alt(u8) | left | pause
type Strokes = List<Stroke> where it.size <= 12

// Types the strokes into a box that has this name, and returns the name that it should then have.
fn type_in_box(program: HostProcess, name: Str, strokes: [Stroke]) -> Text {
  var typed: Text = name, cursor = name.size
  for stroke in strokes {
    match stroke {
      :letter(choice) => {
        letter = "{Char(commands[choice % commands.size])}"
        program.type_text(letter)
        typed.insert(cursor, letter)
        cursor += 1
      }
      :alt(choice) => {
        key = alt_keys[choice % alt_keys.size]
        program.type_text(key)

        // These begin a terminal's longer codes, so only a pause shows that they're whole.
        if key.size == 2 and "[O]P_".has(key[1]) { wait(100ms) }
      }
      :left => {
        program.type_text(key_codes("←"))
        if cursor > 0 { cursor -= 1 }
      }
      :pause => wait(1s)
    }
  }

  typed
}

fn expect_only_a_rename(strokes: [Stroke]) {
  program = start_on_coffee()
  program.type_text("\r")
  var expected = saved.decode(coffee)
  expected.rename(id(expected, "Coffee"), type_in_box(program, "Coffee", strokes))
  wait(1s)
  expect screen(program).contains("Rename") and read_file_bytes("study.json") == copy coffee
  program.type_text("\rq")
  expect program.wait_for_exit(5s) == 0 and saved_study() == expected
  expect read_file_bytes("study.html") is none
}

test "whatever I type in a name, with or without Alt, nothing but that name changes" (
  strokes: Strokes,
) with scenarios {
  scenarios.run(main.main, autostart: false, () => expect_only_a_rename(strokes))
}

test "every key does nothing with Alt, in the middle of a name" with scenarios {
  scenarios.run(main.main, autostart: false, () => {
    var strokes: List<Stroke> = [:left, :left]
    for at in 0..alt_keys.size {
      strokes.push(:alt(u8(at)))
      if at % 10 == 0 { strokes.push(:letter(u8(at / 10))) }
    }

    expect_only_a_rename(strokes + [:letter(0)])
  })
}
