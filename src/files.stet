// Keeps a study in its file and writes its export, without overwriting what anyone else has put in
// either place.
import io
import ./report
import ./saved
import ./study { Study }

pub data Problem { message: Text }

pub type StudyFile {
  // What the file held when it was opened.
  pub readonly study: Frozen<Study>,
  // What the file may hold if nobody else has changed it. A save that fails may still have
  // replaced the file, so there can be several.
  versions: List<Frozen<List<u8>>>,
}

// A file that's missing or empty holds a new study.
pub fn open(path: Path) -> StudyFile {
  bytes = io.read(path) catch e {
    if e.reason is not :missing { fail Problem { message: "{e}" } }
    []
  }

  study = if bytes.is_empty() {
    Study.new()
  } else {
    saved.decode(bytes) catch e {
      fail Problem { message: "{path.display()} isn't a valid sketch: {e.reason}" }
    }
  }

  StudyFile { study: Frozen.of(study), versions: [Frozen.of(bytes)] }
}

pub fn StudyFile.save(edit self, path: Path, study: Frozen<Study>) {
  // Only the file itself can show that it still has the study, whatever was saved before.
  claim if succeeds { io.update returned _ }

  bytes = Frozen.of(saved.encode(study.value).into_bytes())
  @versions.push_unique(bytes)
  io.update(path, wait: 2s, contents => {
    if contents is some(existing) and not @versions.any(version => version.value == existing) {
      fail Problem { message: "something else has changed {path.display()}" }
    }

    bytes.value
  }) catch io.Error(e) {
    fail Problem { message: "{e}" }
  }

  @versions = [bytes]
}

// This replaces an earlier export, but no other file.
pub fn write_export(path: Path, page: Str) {
  io.update(path, wait: 2s, contents => {
    if contents is some(existing) and not existing.is_empty() and not report.is_report(existing) {
      fail Problem { message: "{path.display()} is some other file. Move it, or use --export." }
    }

    copy page.bytes
  }) catch io.Error(e) {
    fail Problem { message: "{e}" }
  }
}
