import ./plan { Files }

fn plan_of(files: Files) -> Plan {
  :consistent(found) = plan.assemble(files) else panic("the files don't fit")
  found
}

fn sheets_of(files: Files) -> List<Sheet> {
  found = plan_of(files)
  List.filled_by(found.instructions.size, at => of(found, at + 1) else panic("there's such a step"))
}

// Its layers overlap, and its legend has two letters for brown and none for white or blue.
const overlapping: Files = Map.of_pairs([
  ("dyes.txt", "white + indigo = blue\nwhite + soga = brown\nblue + soga = black"),
  ("chart.txt", "k = black\na = brown\nn = brown\n1...\n.kak\n.nkk"),
  ("a.txt", "1...\n#.#.\n.#.."),
  ("b.txt", "1...\n.##.\n.#.."),
  (
    "baths.txt",
    "cloth white\nwax a.txt\ndye indigo\nwax b.txt\nremove b.txt\nremove a.txt\ndye soga",
  ),
])

test "there's no work off the cloth, or where the wax is already as the step would leave it" {
  sheets = sheets_of(overlapping)
  expect sheets.map(sheet => sheet.cells) == [2, 4, 1, 3, 0, 6]
  expect sheets[2].work == ["1...", ".#--", ".---"]
  expect sheets[2].wax == ["1...", ".##-", ".#--"]
}

test "there's no sheet for a step that the bath order doesn't have" {
  expect of(plan_of(overlapping), each(Int.min_value(), -1, 0, 7, Int.max_value())) is none
}
