import ./sketches { id, sketch }
import ./textbook

fn exported(study: Study) -> Text {
  page(study, Layout.new(study), analysis.analyze(study) else panic("no question")).text()
}

test "it has every variable and arrow, and explains every path that's listed" {
  for seed in 0..40 {
    study = textbook.random_study(u64(seed))
    found = analysis.analyze(study) else panic("no question")
    text = exported(study).replace("&#39;", "'")
    expect is_report(text)
    expect text.count("<rect") == study.variables.size
    expect text.count("<polygon") == study.arrows.all.size
    expect text.count("<li><strong") == found.listing.trails.size
    for trail in found.listing.trails {
      heading =
        "{explain.path_text(study, trail.ids)}</strong> <em>({explain.kind_title(trail.kind)})</em>"
      expect text.contains(">{heading}<br>\n{explain.path(study, found, trail)}</li>")
    }

    for set in found.suggestions.sets {
      expect text.contains("<li>{explain.suggestion(study, set)}</li>")
    }
  }
}

test "only the arrows of open misleading paths are red" {
  expect exported(sketch("X>Y A>X A>Y")).count(`fill="#cf222e"`) == 2
  expect exported(sketch("X>Y A>X A>Y", held: "A")).count(`fill="#cf222e"`) == 0
}

test "a name can't add markup" {
  var study = sketch("A>X A>Y")
  study.rename(id(study, each("A", "X")), "<script>")
  expect not exported(study).contains("<script") and exported(study).contains("&lt;script&gt;")
}
