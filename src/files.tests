import sim
import system { FakeDisk }
import ./testing/sketches { sketch }

with Fs, Disk, FileInfo, FileControl = FakeDisk.new()

test "whatever the disk does, the file holds a whole study, and a failed save doesn't block the next" {
  studies = [sketch("X>Y"), sketch("A>X"), sketch("A>X A>Y")]
  var file = open("study.json")
  file.save("study.json", Frozen.of(studies[0]))
  simulate(
    () => for study in studies[1..] {
      file.save("study.json", Frozen.of(study)) catch _ {}
    }
  )
  expect studies.has(open("study.json").study.value)

  file.save("study.json", Frozen.of(studies[0]))
  Disk.restart(Sim.below(9))
  expect open("study.json").study.value == studies[0]
}

test "a file is a new sketch only if it's missing or empty" {
  expect open("study.json").study.value == Study.new()
  Fs.files["study.json"] = []
  expect open("study.json").study.value == Study.new()
  Fs.files["study.json"] = copy each("x", "\n", "\{}").bytes
  expect open("study.json") fails Problem { .. }
}

test "a sketch that can't be read isn't taken for a new one" {
  Fs.files["study.json"] = saved.encode(sketch("X>Y")).into_bytes()
  Fs.denied.push("study.json")
  expect open("study.json") fails Problem { .. }
}

test "an earlier version that someone has put back isn't overwritten" {
  var file = open("study.json")
  file.save("study.json", Frozen.of(sketch("X>Y")))
  earlier = io.read("study.json")
  file.save("study.json", Frozen.of(sketch("A>X")))
  io.save("study.json", earlier)
  expect file.save("study.json", Frozen.of(sketch("B>X"))) fails Problem { .. }
  expect io.read("study.json") == earlier
}

test "an export replaces an empty file, but not a page that only begins like an export" {
  io.save("page.html", "")
  write_export("page.html", "the export")
  expect io.read_text("page.html") == "the export"

  other = "<!doctype html>\n<meta charset=\"utf-8\">\n<meta name=\"generator\" content=\"Word\">\n"
  io.save("page.html", other)
  expect write_export("page.html", "the export") fails Problem { .. }
  expect io.read_text("page.html") == other
}
