import ./testing/sketches { id, sketch }

fn study_with(name: Str) -> Study {
  var study = sketch("A")
  study.rename(id(study, "A"), name)
  study
}

test "a passage that doesn't fit stops before a name or after it" {
  (study, text) =
    (study_with("Blood pressure at rest"), "Hold Blood pressure at rest fixed for now.")
  expect excerpt(study, text, 42, 1) == text and excerpt(study, text, 21, 3) == text
  expect excerpt(study, text, 41, 1) == "Hold Blood pressure at rest fixed for …"
  expect excerpt(study, text, 29, 1) == "Hold Blood pressure at rest …"
  expect excerpt(study, text, each(6..29), 1) == "Hold …"
  expect excerpt(study, text, each(0..6), 1) == "…"
}

test "an excerpt fits its rows, and has all of a name or none of it" {
  name = each("Blood pressure at rest", "安静時 血圧 の 平均")
  text = "So {name} acts on X, and ({name}) on Y."
  for columns in 4..60 {
    for rows in 1..4 {
      shown = excerpt(study_with(name), text, columns, rows)
      expect row_count(shown, columns) <= rows and text.starts_with(shown.trim_suffix("…"))
      expect shown.count(name.cut(' ').0) == shown.count(name)
    }
  }
}
