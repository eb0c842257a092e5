import ./model { Hue, Sketch }

fn could_affect(today: Str, accepted: Str, order: Str) -> Bool {
  between(today, accepted).could_affect(baths.parse(order, :stored))
}

test "a design is listed just when the plain model says" (sketch: Sketch, hue: Hue?) {
  var edited = sketch.results
  edited[each(0..3)][each(0..3)] = hue
  (files, wanted) = (sketch.files(), sketch.after(:dyes(edited)).files())
  expect could_affect(files["dyes.txt"], wanted["dyes.txt"], files["baths.txt"])
    == sketch.could_meet_change(edited)
}

test "a color meets only the baths after the one that makes it, even of a dye that was used" {
  (today, wanted) = ("a + x = b\nb + y = c", "a + x = b\nb + y = c\nb + x = d")
  expect not could_affect(today, wanted, "cloth a\ndye x\ndye y")
  expect could_affect(today, wanted, "cloth a\ndye x\ndye y\ndye x")
  expect not could_affect(today, "a + x = b", "cloth a\ndye y\ndye x")
}

test "settling a combination that a stored table disputes is a change" {
  expect could_affect("a + x = b\na + x = c", "a + x = {each("b", "c")}", "cloth a\ndye x")
}

test "replacing a table that can't be read could change any design" {
  expect could_affect("?", "a + x = b", "cloth white")
}
