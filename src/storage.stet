// Keeps a worksheet in its file, without overwriting what anyone else has put there.
import file_details
import io
import sha256
import ./rescue { FileKind }
import ./worksheet { Worksheet }

// How long to wait for another program's save. It's short, since the screen is frozen meanwhile,
// and a signal has to leave time for both a last save and a rescue.
const max_wait = 2s

// Identifies a file's contents, and is none for a missing file.
type Digest = [u8; 32]?

fn digest(contents: [u8]?) -> Digest { contents.map(found => sha256.sha256(found)) }

// `expected` is what the file may hold if nobody else has changed it: first what was last seen
// there, and then what a failed save may have replaced that with.
pub type Storage { expected: List<Digest> }

// Returns no worksheet if there's no file yet.
pub fn open(path: Path) -> (Storage, Worksheet?) {
  claim never uses files except [files.read]

  contents = io.read(path) catch io.Error { reason: :missing, .. } {
    return (Storage { expected: [none] }, none)
  }

  (Storage { expected: [digest(contents)] }, Worksheet.decode(contents))
}

pub fn Storage.save(edit self, path: Path, sheet: Worksheet) {
  claim never uses files except [io.update]
  claim if succeeds { io.update returned _ }

  contents = sheet.encode().into_bytes()
  io.update(path, wait: max_wait, found => {
    seen = digest(found)
    if not @expected.has(seen) {
      @expected.truncate(1)
      fail io.error(path, :changed)
    }

    @expected = [seen, digest(contents)]
    copy contents
  })

  @expected = [digest(contents)]
}

// Gives up on a worksheet whose save has just failed, so that if another window writes the very
// same one, that isn't taken for ours. Returns false if it's too late, since the save only failed
// after it had replaced the file. If it can't tell, it gives up on the worksheet and fails.
pub fn Storage.withdraw(edit self, path: Path, sheet: Worksheet) -> Bool {
  claim never uses files except [files.read]
  claim if succeeds and not result {
    any io.read(_, _) returned found { sha256.sha256(found) == sha256.sha256(sheet.encode().bytes) }
  }

  attempt = digest(sheet.encode().bytes)
  if not @expected.has(attempt) { return true }
  @expected.retain(other => other != attempt)
  if digest(io.read(path)) != attempt { return true }
  @expected = [attempt]
  false
}

// Saves a file in the working folder, under the first of NAME.EXT, NAME.2.EXT and so on that's
// free, and returns that name.
fn save_numbered(name: Str, extension: Str, text: Str, wait: Duration = forever) -> Text {
  claim if succeeds {
    any io.save_new(_, written, _) returned _ { written == text.bytes }
  }

  var version = 1
  loop {
    file_name = if version == 1 { "{name}.{extension}" } else { "{name}.{version}.{extension}" }
    io.save_new("./{file_name}", text, wait) catch io.Error { reason: :exists, .. } {
      version += 1
      continue
    }

    return file_name
  }
}

// Saves an explanation in the working folder, and returns the file's name. It never replaces a
// file, since that may be the only record of what the owner was sent.
pub fn save_explanation(name: Str, text: Str) -> Text {
  claim never uses files except [io.save_new]
  claim if succeeds {
    any io.save_new(_, written, _) returned _ { written == text.bytes }
  }

  save_numbered("explanation-{name}", "txt", text)
}

// Saves a worksheet that can't go to its own file, in the same way.
pub fn save_rescue(name: Str, sheet: Worksheet) -> Text {
  claim never uses files except [io.save_new]
  claim if succeeds {
    any io.save_new(_, written, _) returned _ { written == sheet.encode().bytes }
  }

  save_numbered("rescue-{name}", "json", sheet.encode(), max_wait)
}

fn is_rescue_name(name: [u8]) -> Bool { name.starts_with("rescue-") and name.ends_with(".json") }

// Tells a rescue file by its name. A save follows symbolic links, so this does too.
pub fn kind_of(path: Path) -> FileKind {
  claim never uses files except [files.read]

  if path.name() is some(name) and is_rescue_name(name.bytes) { return :rescue }
  if file_details.metadata(path, follow: false)?.kind != :link { return :own }

  real = io.real_path(path) catch io.Error { reason: :missing, .. } { return :own }
  if real.cut_last('/').1 is some(name) and is_rescue_name(name) { :rescue } else { :own }
}
