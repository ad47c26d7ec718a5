import system { FakeDisk }
import tasks
import ./invoice { Invoice }
import ./samples

with Fs, Disk, FileInfo, FileControl = FakeDisk.new()

const path: Path = "pet.json"

fn named(pet: Str) -> Worksheet {
  var sheet = samples.biscuit()
  sheet.policy.pet = pet
  sheet
}

fn saved_name() -> Text? { open(path).1?.policy.pet }

test "any worksheet reads back as it was saved" (sheet: Worksheet) {
  expect Worksheet.decode(sheet.encode()) == sheet
}

// Few generated worksheets with many invoices have an account to match, so these have none.
test "any unpaid invoices read back as they were saved" (first: Invoice, rest: List<Invoice>) {
  var invoices = [first] + rest
  for edit bill in invoices { bill.id = none }
  sheet = Worksheet { ..samples.biscuit(), invoices }
  expect Worksheet.decode(sheet.encode()) == sheet
}

test "of two reviewers who save at once, one succeeds and the other is told" {
  results = tasks.map([("Ann", open(path).0), ("Bob", open(path).0)], ((name, opened)) => {
    var storage = copy opened
    storage.save(path, named(name)) catch io.Error { reason: :changed, .. } { return none }
    some(Text(name))
  })

  winners = results.filter_map(name => name)
  expect winners.size == 1 and saved_name() == winners[0]
}

// There are few versions, so that two reviewers often arrive at the same one.
type Version = Int where 0 <= it <= 2
data Turn { is_second: Bool, version: Version }
type Turns = List<Turn> where it.size <= 12

test "a save succeeds just when the file is as that reviewer left it" (turns: Turns) {
  io.save(path, named("0").encode())
  var storages = [open(path).0, open(path).0], left_at = [0, 0], in_file = 0
  for turn in turns {
    who = Int(turn.is_second)
    sheet = named("{turn.version}")
    if in_file == left_at[who] {
      storages[who].save(path, sheet)
      (in_file, left_at[who]) = (turn.version, turn.version)
    } else {
      expect storages[who].save(path, sheet) fails io.Error { reason: :changed, .. }
    }

    expect saved_name() == "{in_file}"
  }
}

test "putting back an earlier version, or deleting the file, counts as someone else's change" {
  var storage = open(path).0
  storage.save(path, named("First"))
  storage.save(path, named("Second"))
  is_deleted = each(true, false)
  if is_deleted { io.remove(path) } else { io.save(path, named("First").encode()) }

  expect storage.save(path, named("Third")) fails io.Error { reason: :changed, .. }
  expect saved_name() == if is_deleted { none } else { some("First") }
}

test "a file that can't be read isn't taken for a missing one" {
  io.save(path, named("First").encode())
  Fs.denied = ["pet.json"]
  expect open(path) fails io.Error { reason: :denied, .. }
}

test "saving works again after a failure at any step" {
  var storage = open(path).0
  storage.save(path, named("First"))
  Fs.failing_changes = [each(0..10)]
  storage.save(path, named("Second")) catch _ {}
  Fs.failing_changes = []
  storage.save(path, named("Third"))
  expect saved_name() == "Third"
}

test "a version that failed to save isn't taken for ours once the file has been seen without it" {
  var storage = open(path).0
  storage.save(path, named("First"))
  Fs.free_bytes = 0
  expect storage.save(path, named("Second")) fails io.Error { reason: :full, .. }
  Fs.files["pet.json"] = named(each("First", "Theirs")).encode().into_bytes()
  expect storage.save(path, named("Third")) fails io.Error { .. }

  Fs.free_bytes = 1 << 20
  io.save(path, named("Second").encode())
  expect storage.save(path, named("Third")) fails io.Error { reason: :changed, .. }
}

test "a power cut leaves the old worksheet or the new one" {
  var storage = open(path).0, is_saved = true
  storage.save(path, named("First"))
  Disk.power_loss_after = each(0..10)
  storage.save(path, named("Second")) catch _ { is_saved = false }
  Disk.restart(each(0..10))
  expect saved_name() == "Second" or (not is_saved and saved_name() == "First")
}

test "windows that are rescued at once each get a file of their own" {
  pets = ["Ann", "Bob", "Cy"]
  names = simulate(only: [], () => tasks.map(pets, pet => save_rescue("pet", named(pet))))
  expect Fs.files.keys().sorted() == ["rescue-pet.2.json", "rescue-pet.3.json", "rescue-pet.json"]
  for at, name in names { expect open("./{name}").1 == named(pets[at]) }
}

test "a save that may have landed is still given up if the file can't be read" {
  var storage = open(path).0
  storage.save(path, named("First"))
  Fs.free_bytes = 0
  expect storage.save(path, named("Second")) fails io.Error { reason: :full, .. }
  Fs.denied = ["pet.json"]
  expect storage.withdraw(path, named("Second")) fails io.Error { reason: :denied, .. }

  Fs.denied = []
  Fs.free_bytes = 1 << 20
  io.save(path, named("Second").encode())
  expect storage.save(path, named("Third")) fails io.Error { reason: :changed, .. }
}
