// Keeps a worksheet in its file, without overwriting what anyone else has put there.
import io
import sha256
import ./worksheet { Worksheet }

// Identifies a file's contents, and is none for a missing file.
type Digest = [u8; 32]?

fn digest(contents: [u8]?) -> Digest { contents.map(found => sha256.sha256(found)) }

// `expected` is what the file may hold if nobody else has changed it: first what was last seen
// there, and then what a failed save may have replaced that with.
pub type Storage { expected: List<Digest> }

// Returns no worksheet if there's no file yet.
pub fn open(path: Path) -> (Storage, Worksheet?) {
  claim never uses files except [files.read]

  contents = io.read(path) catch io.Error { reason: :missing, .. } {
    return (Storage { expected: [none] }, none)
  }

  (Storage { expected: [digest(contents)] }, Worksheet.decode(contents))
}

pub fn Storage.save(edit self, path: Path, sheet: Worksheet) {
  claim never uses files except [io.update]
  claim if succeeds { io.update returned _ }

  contents = sheet.encode().into_bytes()

  // The screen is frozen during the wait, so it's short.
  io.update(path, wait: 2s, found => {
    seen = digest(found)
    if not @expected.has(seen) {
      @expected.truncate(1)
      fail io.error(path, :changed)
    }

    @expected = [seen, digest(contents)]
    copy contents
  })

  @expected = [digest(contents)]
}

// Saves an explanation in the working folder, and returns the file's name. It never replaces a
// file, since that may be the only record of what the owner was sent.
pub fn save_explanation(name: Str, text: Str) -> Text {
  claim never uses files except [io.save_new]
  claim if succeeds {
    any io.save_new(_, written, _) returned _ { written == text.bytes }
  }

  var version = 1
  loop {
    file_name = if version == 1 {
      "explanation-{name}.txt"
    } else {
      "explanation-{name}.{version}.txt"
    }

    io.save_new("./{file_name}", text) catch io.Error { reason: :exists, .. } {
      version += 1
      continue
    }

    return file_name
  }
}
