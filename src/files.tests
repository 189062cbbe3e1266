import sim
import system { FakeDisk }
import ./sketches { sketch }

with Fs, Disk, FileInfo, FileControl = FakeDisk.new()

test "whatever the disk does, the file holds a whole study, and a failed save doesn't block the next" {
  studies = [sketch("X>Y"), sketch("A>X"), sketch("A>X A>Y")]
  var file = open("study.json")
  file.save("study.json", Frozen.of(studies[0]))
  simulate(
    () => for study in studies[1..] {
      file.save("study.json", Frozen.of(study)) catch _ {}
    }
  )
  expect studies.has(open("study.json").study.value)

  file.save("study.json", Frozen.of(studies[0]))
  Disk.restart(Sim.below(9))
  expect open("study.json").study.value == studies[0]
}
