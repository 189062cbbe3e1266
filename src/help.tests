import ./study { Study }
import ./testing/sketches { sketch }
import ./testing/trial { Trial }

test "the help fits on the screen, and closes" {
  var trial = Trial.new(Study.new())
  screen = trial.press("?")
  expect screen.contains("Keys") and screen.contains("Esc close")
  expect not trial.press("\x1b").contains("Esc close")
}

test "the hints and the help explain selection, and all of them fit in 80 by 24" {
  var trial = Trial.new(sketch("X>Y"))
  expect trial.press("").lines().last_items(2).map(line => "{line.trim_end()}") == [
    "a arrow  c cause  o outcome  h hold fixed  x unmeasured  i selected on  m move",
    "d delete  Tab paths  s suggestions  e export  u undo  r redo  ? help  q quit",
  ]

  screen = trial.press("?")
  for words in [
    "i      mark it selected on, or measured",
    `{Age}  selected on: it decides`,
    "who is in the sample",
    "has no effect.",
    "Esc close",
  ] {
    expect screen.contains(words)
  }
}
