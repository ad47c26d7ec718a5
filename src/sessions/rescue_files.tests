// Opening a rescue file, and whether it may take the place of the pet's own.
import io
import /src/app { App }
import /src/keys { left, right, save_form }
import /src/main { clock_at, finish, main_while, pay_by_check, saved_sheet, session }
import /src/paying
import /src/rescue
import /src/samples
import /src/storage
import /src/worksheet { Worksheet }

with main
with Clock = clock_at(9h)

const rescue_notice = "This is a rescue file. Use the pet's own file"

const accounts_differ = "The accounts differ, so don't move the rescue file over the pet's file."

// Ends a session on `ours` with J, q and y, once another window has saved `theirs`.
// Returns the closing message.
fn rescue_after(theirs: Worksheet, ours: Worksheet = samples.reviewed()) -> Text {
  run_as_written()
  io.save("biscuit.json", ours.encode())
  Stdin.after(3s, "Jqy")
  expect main_while(() => io.save("biscuit.json", theirs.encode())) == 1
  Log.lines.join("\n")
}

test "a rescue file doesn't pay what another window has paid" {
  message = rescue_after(samples.paid())
  rescued = copy Fs.files["rescue-biscuit.json"]
  Env.arguments = ["rescue-biscuit.json"]
  refused = session("${save_form}")
  expect Fs.files["rescue-biscuit.json"] == rescued and not refused.contains("Amount sent")
  expect session("$").contains("this is a rescue file. Use the pet's own file.")
  expect session("").contains(rescue_notice)
  expect message.contains("your work is in rescue-biscuit.json")
    and message.ends_with(accounts_differ)

  _ = session("x")
  expect storage.open("rescue-biscuit.json").1?.invoices[1].lines[0].item.is_preexisting == true
  expect saved_sheet() == samples.paid()
}

test "it's the file's own name that stops a refund or a void, and not its folder's" {
  _ = session("{finish}{pay_by_check}{left}jx{right}${save_form}")
  carrying = copy Fs.files["biscuit.json"]
  Fs.files["rescue-biscuit.2.json"] = carrying
  Env.arguments = ["rescue-biscuit.2.json"]
  expect session("Ar").contains(rescue.refusal) and session("Ax").contains(rescue.refusal)
  expect Fs.files["rescue-biscuit.2.json"] == carrying

  Fs.files["rescue-dogs/biscuit.json"] = carrying
  Env.arguments = ["rescue-dogs/biscuit.json"]
  expect session("Ar50{save_form}").contains("Recorded a refund of $50.00.")
  expect session("Axy").contains("Voided a refund of $50.00.")
}

test "a new worksheet with a rescue file's name can't be paid either" {
  Env.arguments = ["rescue-miso.json"]
  expect session("Lee\rMiso\r2026-01-01\r100\r90{save_form}").contains(rescue_notice)
  io.remove("rescue-miso.json")
  expect session("Lee\rMiso\r2026-01-01\r100\r90{save_form}aCut\r500\r2026-02-01\r1$")
    .contains(rescue.refusal)
}

test "a rescue file's notice leaves the other one in view" {
  var sheet = samples.biscuit()
  samples.add_item(edit sheet.invoices[1], samples.item("2062-06-12", :routine, 500))
  io.save("rescue-biscuit.json", sheet.encode())
  Env.arguments = ["rescue-biscuit.json"]
  opening = session("")
  expect opening.contains(rescue_notice) and opening.contains("1 line is dated in the future")
}

test "a rescue file writes the same explanation as the pet's own" {
  io.save("rescue-biscuit.json", samples.reviewed().encode())
  Env.arguments = ["rescue-biscuit.json"]
  expect session("w").contains("Wrote explanation-biscuit-maple-vet-1187.txt")
  expect Fs.files["explanation-biscuit-maple-vet-1187.txt"] == samples.biscuit_explanation
}

test "a rescue file with the same account can take the place of the pet's" {
  var marked = App.new(samples.reviewed(), :own)
  marked.toggle_preexisting()
  message = rescue_after(marked.sheet)
  expect message.contains("your work is in rescue-biscuit.json")
    and message.ends_with("it has changed since it was read")

  io.rename("rescue-biscuit.json", "biscuit.json")
  expect session("${save_form}").contains("Recorded a payment of $494.40.")
}

test "the closing message warns just when the pet's file has another account" {
  var voided = samples.paid()
  paying.carry_out(edit voided, :void)
  versions = [samples.reviewed(), samples.paid(), voided, samples.overpaid()]
  (ours, theirs) = (each(0..versions.size), each(0..versions.size))
  var changed = copy versions[theirs]
  changed.policy.owner = "Dana Lee"
  expect rescue_after(changed, versions[ours]).ends_with(accounts_differ) == (ours != theirs)
}
