import ./sample

fn problems_of(files: Files) -> List<Problem> {
  if assemble(files) is :inconsistent(problems) { problems } else { [] }
}

// The plan of files that are meant to fit together. Other modules' tests use this too.
pub fn plan_of(files: Files) -> Plan {
  :consistent(plan) = assemble(files) else panic("the files don't fit")
  plan
}

test "files that fit make a plan" {
  plan = plan_of(sample.files())
  expect plan.file_names.sorted() == sample.files().keys().sorted()
  expect plan.recipe.steps.size == 5 and plan.warnings.is_empty()
}

test "any one file that's missing or unreadable is named" {
  file = each(sample.files().keys())
  var files = sample.files_with(file, "?")
  expect validate_upload(file, sample.files()[file]) == ()
  expect validate_upload(file, "?") fails syntax.Malformed { .. }
  expect problems_of(files) == [Problem { kind: :unreadable, file }]
  _ = files.swap_remove(file)
  expect problems_of(files) == [Problem { kind: :missing, file }]
}

test "every layer's problem is reported at once" {
  var files = sample.files_with("second.txt", sample.flipped_second)
  _ = files.swap_remove("scrape.txt")
  expect problems_of(files) == [
    Problem { kind: :misaligned, file: "second.txt" },
    Problem { kind: :missing, file: "scrape.txt" },
  ]
}

test "an unused layer gets a warning, needn't fit, and is left out" {
  plan = plan_of(sample.files_with("spare.txt", "9#"))
  expect plan.warnings == [Warning { kind: :unused, file: "spare.txt" }]
  expect not plan.file_names.has("spare.txt")
}

test "wax on the chart's margin, or beyond it, gets a warning" {
  plan = plan_of(sample.files_with("second.txt", each("1#", "#1")))
  expect plan.warnings == [Warning { kind: :off_the_cloth, file: "second.txt" }]
}

test "a stored file with an odd line break is still read, though it can't be uploaded" {
  text = "# A note\u{2028}that goes on\n{sample.baths}"
  expect validate_upload("baths.txt", text) fails syntax.Malformed { line: some(1), .. }
  expect problems_of(sample.files_with("baths.txt", text)).is_empty()
}

test "a stored name that can't be seen is still read, as an empty one" {
  var files = sample.files()
  for _, edit text in files { text = text.replace("blue", "\u{200b}") }
  plan = plan_of(files)
  expect plan.chart.legend['b'] == "" and plan.instructions[4] == :dye("")
  expect plan.recipe.dye_table[dyes.Combination { cloth: "white", dye: "" }] == ""
}

fn read_stored(name: Str, text: Str) {
  match name {
    "chart.txt" => _ = chart.parse(text, :stored)
    "baths.txt" => _ = baths.parse(text, :stored)
    "dyes.txt" => _ = dyes.parse(text, :stored)
    else => _ = layer.parse(text, :stored)
  }
}

test "a file of any text is read or reported" (text: Text, which: u8) {
  file = sample.files().keys()[which % 6]
  is_readable = {
    read_stored(file, text)
    true
  } catch _ {
    false
  }

  expect problems_of(sample.files_with(file, text)).has(Problem { kind: :unreadable, file })
    != is_readable
}
