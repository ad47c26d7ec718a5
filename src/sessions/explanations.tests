// Writing the owner's explanation to a file.
import io
import /src/keys { left }
import /src/main { main_while, run_main }
import /src/samples

with main

test "an explanation is written to a file, and never over an earlier one" {
  run_as_written()
  Stdin.after(1s, "wxvwq")
  expect run_main() == 0
  expect io.read_text("explanation-biscuit-maple-vet-1187.txt").contains("pays $172.00")
  expect io.read_text("explanation-biscuit-maple-vet-1187.2.txt").contains("pays $0.00")
}

test "the explanation that's written is of the invoice that's shown" {
  run_as_written()
  Stdin.after(1s, "{left}wq")
  expect run_main() == 0
  expect io.read_text("explanation-biscuit-maple-vet-1042.txt").contains("Of the $158.00 charged")
}

test "an explanation that can't be written is reported" {
  run_as_written()
  Fs.free_bytes = 0
  Stdin.after(1s, "w")
  Stdin.after(2s, "q")
  expect run_main() == 0 and Stdout.out.contains("Couldn't write the explanation")
}

test "an explanation doesn't charge a deductible that another window has since taken" {
  run_as_written()
  is_edited = each(false, true)
  Stdin.after(3s, if is_edited { "j1w" } else { "w" })
  Stdin.after(4s, "qy")
  _ = main_while(() => {
    var sheet = samples.biscuit()
    samples.add_item(edit sheet.invoices[0], samples.item("2026-04-01", :injury, 160))
    Fs.files["biscuit.json"] = sheet.encode().into_bytes()
  })

  rescued: List<Text> = if is_edited { ["rescue-biscuit.json"] } else { [] }
  expect Fs.files.keys().sorted() == ["biscuit.json"] + rescued
  expect Stdout.out.contains("Couldn't write the explanation")
}

test "an explanation waits until its amounts are saved" {
  run_as_written()
  Fs.free_bytes = 0
  Stdin.after(1s, "x")
  Stdin.after(3s, "w")
  Stdin.after(10s, "wq")
  expect main_while(() => Fs.free_bytes = 1 << 20) == 0
  expect Fs.files.keys().sorted() == ["biscuit.json", "explanation-biscuit-maple-vet-1187.txt"]
}
