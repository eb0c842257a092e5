// Checking a design.
import tasks
import server/scenarios
import ../sample
import ./helpers { save, tally, upload, with_flower, with_sample }

test "a design's check follows its files, and its workshop's dye table" with scenarios {
  with_sample((ann, workshop, design) => {
    checked = ann.get("{design}/check")
    expect checked.text_at("verdict") == "right"
    expect checked.text_at("version") == ann.get(design).text_at("version")

    save(ann, workshop, "dyes.txt", sample.dyes.replace("yellow + blue", "blue + yellow"))
    unknown = ann.get("{design}/check")
    expect unknown.text_at("verdict") == "unknown"
      and unknown.text_at("version") != checked.text_at("version")
    expect unknown.json_at("missing_combinations") == `[{"cloth":"yellow","dye":"blue"}]`

    expect ann.delete("{design}/files/scrape.txt").status() == 204
    expect ann.get("{design}/check").json_at("problems")
      == `[{"kind":"missing","file":"scrape.txt"}]`
  })
}

test "what can't be seen in a color's name doesn't change a check" with scenarios {
  with_sample((ann, workshop, design) => {
    save(ann, design, "baths.txt", sample.baths.replace("dye blue", "dye deep blue"))
    dyes = sample.dyes.replace("+ blue", "+ deep blue")
    pasted = each(
      dyes.replace("deep blue", "deep\u{a0}blue"),
      dyes.replace("\nyellow", "\n\u{feff}yellow"),  // as when two files are joined
      dyes.replace("green", "green\u{200b}"),
    )
    save(ann, design, "dyes.txt", pasted)
    expect ann.get("{design}/check").text_at("verdict") == "right"

    contradicted = upload(ann, workshop, "dyes.txt", "{pasted}yellow + deep blue = black")
    expect contradicted.text_at("message")
      == "line 4: an earlier line gives this combination another color"
  })
}

test "a color's name ignores case, but a dotless i is another letter" with scenarios {
  with_flower((ann, _, design) => {
    baths = sample.flower()["baths.txt"]
    save(ann, design, "baths.txt", baths.replace("indigo", "INDIGO"))
    expect tally(ann, design) == "right 35/0/0"

    save(ann, design, "baths.txt", baths.replace("indigo", "ındıgo"))
    expect tally(ann, design) == "unknown 11/0/24"
    expect ann.get("{design}/check").json_at("missing_combinations")
      == `[{"cloth":"yellow","dye":"ındıgo"},{"cloth":"white","dye":"ındıgo"}]`
  })
}

test "more checks at once than there are slots wait their turn" with scenarios {
  with_sample((ann, _, design) => {
    replies = simulate(only: [], () => tasks.map_index(10, _ => ann.get("{design}/check")))
    for reply in replies { expect reply.text_at("verdict") == "right" }
  })
}
