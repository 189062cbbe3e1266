// The keys on the sheet: the cursor, arrows, marks and undo.
import random
import server/scenarios { becomes_true, read_file_bytes }
import ./analysis
import ./layout
import ./main
import ./saved
import ./study { Spot, Study }
import ./testing/driver { press, screen, start_on_coffee }
import ./testing/keyboard { escape }
import ./testing/random_studies { crowded_study }
import ./testing/screens { footer_words }
import ./testing/sketches { coffee, id, sketch }
import ./testing/trial { Trial }

test "the variable at the cursor is highlighted" {
  var trial = Trial.new(sketch("X>Y"))
  _ = trial.press("→")
  expect ui.highlighted_text(trial.frame()).contains("◎ Y")
  expect not ui.highlighted_text(trial.frame()).contains("● X")
}

test "the sheet scrolls to its far corner, and says what's out of sight" {
  var trial = Trial.new(sketch("X>Y"))
  screen = trial.press("{"→↓".repeat(50)}nFar\r")
  expect screen.contains("‹ Far ›") and screen.contains("more: 2 ←  2 ↑")
  expect trial.app.cursor == Spot { column: 39, row: 39 }
}

test "two variables are placed and joined" {
  var trial = Trial.new(Study.new())
  expect trial.press("nCoffee\r→nSleep\r←a→\r").contains("‹Coffee›───────▶‹Sleep›")
}

test "an arrow that would make a cycle is refused, with the cycle" {
  var trial = Trial.new(sketch("X>Y>Z"))
  expect trial.press("→→a←←\r").contains("would make a cycle: Z → X → Y → Z")
  expect trial.app.study.arrows.all.size == 2 and trial.app.mode is :browsing
  expect not trial.press("→").contains("cycle")
}

test "drawing an arrow again erases it" {
  var trial = Trial.new(sketch("X>Y"))
  expect trial.press("a→\r").contains("Erased the arrow from X to Y.")
  expect trial.app.study.arrows.all.is_empty()
}

test "erasing an arrow leaves the others" {
  var trial = Trial.new(sketch("X>Y X>M>Y"))
  _ = trial.press("a→\r")
  expect trial.app.study.value == sketch("X>M>Y")
}

test "Tab doesn't lose an arrow that's being drawn" {
  var trial = Trial.new(sketch("A>X A>Y"))
  expect trial.press("a→\t").contains("Enter draw it")
  _ = trial.press("\r")
  expect trial.app.study.value == sketch("A>X A>Y X>Y")
}

test "whatever is pressed while drawing or moving, Enter and Esc then do what the footer says" {
  (begin, finish) = (each("a", "m"), each("\r", "\x1b"))
  for stray in ["\t", "\x1b[Z", "\x1b[3~", "\x1b[6~", "\x1b[H"]
      + "namcohxidsur?q".chars.map(char => "{char}") {
    var plain = Trial.new(sketch("A>X A>Y")), interrupted = Trial.new(sketch("A>X A>Y"))
    _ = plain.press("{begin}→")
    _ = interrupted.press("{begin}{stray}→")
    expect interrupted.press(finish) == plain.press(finish)
    expect interrupted.app.study.value == plain.app.study.value
      and interrupted.app.mode is :browsing
  }
}

test "wherever wires join on the sheet, the screen says so, with or without a question" {
  for seed in 0..4 {
    var study = crowded_study(seed, 25 * (seed + 1))
    if seed % 2 == 1 { study.remove(id(study, "X")) }
    var trial = Trial.new(study, (200, 40))
    screen = trial.press("")
    has_join = screen.char_list().any(char => "├┤┬┴┼╠╣╦╩╬┣┫┳┻╋".char_list().has(char))
    expect screen.contains("arrows run together") == has_join
  }
}

test "holding a shared effect opens its path, in red, and releasing it closes it" {
  var trial = Trial.new(sketch("X>C Y>C"), each((80, 24), (140, 30)))
  expect trial.press("").contains("Every misleading path is closed.") and trial.red_wires() == 0
  expect trial.press("→→h").contains("1 misleading path is open.") and trial.red_wires() > 0
  expect trial.press("h").contains("Every misleading path is closed.") and trial.red_wires() == 0
}

test "an unmeasured variable can't be held, and is no longer suggested" {
  var trial = Trial.new(sketch("U>X U>Y"))
  screen = trial.press("→→xh")
  expect screen.contains("U isn't measured, so it can't be held") and screen.contains("No set")
}

test "i selects on a variable of any status, and then makes it measured" {
  var trial = Trial.new(sketch("A>X"))
  before = trial.press(each("→→", "→→h", "→→x"))
  expect trial.press("i").contains(`{  A  }`) and trial.color_of(`{  A  }`) == :blue
  expect trial.press("u") == before and trial.press("r").contains(`{  A  }`)
  _ = trial.press("i")
  expect trial.app.study.value == sketch("A>X")
}

test "a key that's refused says why until the next key, and leaves the file as it was"
    with scenarios {
  scenarios.run(main.main, autostart: false, () => {
    program = start_on_coffee()
    press(program, "n", "is here")
    expect footer_words(screen(program)) == "Coffee is here. Move to an empty spot first."
    press(program, "↓h", "Move to a variable")
    expect footer_words(screen(program)) == "Move to a variable first, or press n to add one here."
    press(program, "n\r", "A variable needs a name.")
    expect screen(program).contains("New variable")
    program.type_text(escape)
    expect becomes_true(1s, () => not screen(program).contains("New variable"))
    press(program, "↑a↓\r", "An arrow has to end")
    expect footer_words(screen(program)) == "An arrow has to end at a variable."
    press(program, "↑", "Enter draw it")
    expect read_file_bytes("study.json") == copy coffee
  })
}

test "moving and deleting can be undone and redone" {
  study = sketch("X>Y")
  var trial = Trial.new(study)
  _ = trial.press("m↓\r")
  expect trial.app.study.at(Spot { column: 0, row: 1 }) == id(study, "X")
  expect not trial.press("d↑").contains("X")
  expect trial.press("uuu").contains("nothing to undo") and trial.app.study.value == study
  expect trial.press("rrr").contains("nothing to redo") and trial.app.study.variables.size == 1
}

test "undo and redo step through every version of the study, whatever is pressed" (seed: u64) {
  var rng = random.new(seed)
  var trial = Trial.new(sketch("A>X>Y A>Y X>C Y>C"))
  var versions: List<Study> = [trial.app.study.value], at = 0
  commands = [
    "→", "→", "←", "c", "o", "h", "x", "i", "d", "m→\r", "a←\r", "a→\r", "u", "u", "r", "r",
  ]
  for _ in 0..40 {
    command = commands[rng.below(commands.size)]
    _ = trial.press(command)
    _ = trial.press("\x1b")
    if command == "u" {
      if at > 0 { at -= 1 }
    } else if command == "r" {
      if at < versions.size - 1 { at += 1 }
    } else if trial.app.study.value != versions[at] {
      at += 1
      versions.truncate(at)
      versions.push(trial.app.study.value)
    }

    expect trial.app.study.value == versions[at]
  }
}

test "whatever is pressed, on any screen, what's shown is for the study as it is now" (seed: u64) {
  var rng = random.new(seed)
  size = [(80, 24), (140, 40), (20, 6), (1, 1)][rng.below(4)]
  var trial = Trial.new(sketch("A>X>Y A>Y X>C Y>C"), size)
  keys = "←←←↑↑→→↓aa\r\r\r\x1b\x1b\tnmdcohhxisur?".char_list()
  for _ in 0..40 { _ = trial.press("{keys[rng.below(keys.size)]}") }

  study = trial.app.study.value
  expect trial.app.analysis.value == analysis.analyze(study)
  expect trial.app.layout.value == layout.Layout.new(study)
  expect saved.encode(saved.decode(saved.encode(study))) == saved.encode(study)
}
