// Uploading a design's files and a workshop's dye table, and which files are refused.
import server/scenarios { kill, start }
import ../originals
import ../sample
import ./helpers {
  add_cloth, add_design, add_sample, finish, flower_with, found_workshop, full_table, preview,
  refusal, save, short_table, sign_up, tally, unpacked, update_dyes, upload, with_flower,
  with_sample, with_server,
}

test "a dye table comes back as it was uploaded, unless it's refused" with scenarios {
  with_server(() => {
    ann = sign_up("ann")
    dyes = "{found_workshop(ann)}/dyes"
    text = "\u{feff}White + Blue = Blue \r\n"
    version = ann.put(dyes, text, :text).text_at("version")
    expect version == originals.digest_of(text)

    refused = ann.put(dyes, "a + b = c\nnonsense", :text)
    expect refused.status() == 400 and refused.text_at("error") == "bad_file"
    expect refused.text_at("message") == "line 2: write a combination as COLOR + DYE = COLOR"
    expect ann.call_with_bytes("PUT", dyes, [0xff]).status() == 400
    expect ann.put("{dyes}?if_version={each("", "stale")}", sample.dyes, :text).status() == 409
    expect ann.get(dyes).bytes() == text.bytes

    expect ann.put("{dyes}?if_version={version}", sample.dyes, :text).status() == 200
    expect ann.get(dyes).body == sample.dyes
  })
}

test "a design's files survive a crash, and a bad upload changes nothing" with scenarios {
  with_sample((ann, workshop, design) => {
    for name in ["chart.txt", "baths.txt", "first.txt"] {
      expect upload(ann, design, name, "?").status() == 400
    }

    for name in ["Dots.txt", "dots"] { expect upload(ann, design, name, "1#").status() == 400 }
    expect ann.put("{design}/files/dyes.txt", sample.dyes, :text).status() == 400
    expect ann.delete("{design}/files/dyes.txt").status() == 400
    kill()
    start([])
    expect ann.get("{workshop}/designs").text_at("items.0.name") == "ann's kawung"
    expect ann.get(design).int_at("files.size") == 6
    for name, text in sample.files() { expect ann.get("{design}/files/{name}").body == text }
  })
}

test "the same text may be shared by files and designs, which come and go alone" with scenarios {
  with_sample((ann, workshop, design) => {
    other = add_sample(ann, workshop)
    for _ in 0..2 { save(ann, other, "twin.txt", sample.first) }
    expect ann.delete(design).status() == 204 and ann.get(design).status() == 404
    expect ann.delete("{other}/files/first.txt").status() == 204
    expect ann.get("{other}/files/first.txt").status() == 404
    expect ann.get("{other}/files/twin.txt").body == sample.first
    save(ann, other, "first.txt", sample.first)
    expect ann.delete(other).status() == 204
  })
}

test "a design with 120 files can have one replaced, but not added" with scenarios {
  with_sample((ann, _, design) => {
    for i in 5..120 { save(ann, design, "{i}.txt", "1#") }
    expect upload(ann, design, "more.txt", "1#").status() == 409
    save(ann, design, "5.txt", "2#")
  })
}

test "a bath can't hide behind a carriage return" with scenarios {
  with_sample((ann, _, design) => {
    text = "{sample.baths}\n# Once more\rdye blue\n"
    previewed = preview(ann, design, "baths.txt", text)
    for refused in [previewed, upload(ann, design, "baths.txt", text)] {
      expect refused.status() == 400
      expect refused.text_at("message") == "line 7: end each line with LF or CR LF"
    }
  })
}

test "a name that can't be seen is refused as a missing one" with scenarios {
  with_flower((ann, workshop, design) => {
    (chart, baths) = (sample.flower()["chart.txt"], sample.flower()["baths.txt"])
    for (name, text, line) in [
      ("dyes.txt", "{short_table}\nyellow + indigo = \u{200b}", 3),
      ("chart.txt", chart.replace("green", "\u{ad}"), 3),
      ("baths.txt", baths.replace("white", "\u{2060}"), 1),
      ("baths.txt", baths.replace("indigo", "\u{200b} \u{3164}"), 6),
    ] {
      for reply in [upload(ann, design, name, text), preview(ann, design, name, text)] {
        expect reply.status() == 400
        expect refusal(reply) == (400, "bad_file", "line {line}: a color's name is missing")
      }
    }

    save(ann, workshop, "dyes.txt", full_table().replace("green", "green\u{200b}"))
    expect tally(ann, design) == "right 35/0/0"
  })
}

test "a table's first fault is the one reported, but an odd line break comes before any other"
    with scenarios {
  with_flower((ann, _, design) => {
    for (table, message) in [
      (
        "a + b = c\na + b = d\nnonsense",
        "line 2: an earlier line gives this combination another color",
      ),
      ("a + b = c\nnonsense\na + b = d", "line 2: write a combination as COLOR + DYE = COLOR"),
      ("nonsense\na + b = c\rd + e = f", "line 2: end each line with LF or CR LF"),
    ] {
      expect refusal(upload(ann, design, "dyes.txt", table)) == (400, "bad_file", message)
      expect refusal(preview(ann, design, "dyes.txt", table)) == (400, "bad_file", message)
    }

    repeated = "a + b = c\na + b = c\u{200b}"
    expect preview(ann, design, "dyes.txt", repeated).status() == 200
    save(ann, design, "dyes.txt", repeated)
  })
}

test "a mark for the direction of text is refused in a color's name" with scenarios {
  with_flower((ann, workshop, _) => {
    marked = full_table().replace("green", "green\u{200e}")
    expect refusal(upload(ann, workshop, "dyes.txt", marked))
      == (400, "bad_file", "line 4: a color's name can't have +, =, # or a control character")
  })
}

test "a table with no combination is refused, as an upload or a preview" with scenarios {
  with_flower((ann, workshop, design) => {
    for table in ["", "\n\n", "# notes", full_table().replace("\n", "")] {
      saved = upload(ann, workshop, "dyes.txt", table)
      for reply in [saved, preview(ann, design, "dyes.txt", table)] {
        expect reply.status() == 400 and reply.text_at("error") == "bad_file"
      }
    }

    expect ann.get("{workshop}/dyes").body == full_table()
    expect ann.get("{design}/check").text_at("verdict") == "right"
    save(ann, workshop, "dyes.txt", "# notes\nwhite + yellow = yellow")
  })
}

test "a new workshop's empty table can be checked against, and kept by a cloth" with scenarios {
  with_server(() => {
    ann = sign_up("ann")
    workshop = found_workshop(ann)
    empty = ann.get("{workshop}/dyes").body
    design = add_design(ann, workshop, sample.flower().filter((name, _) => name != "dyes.txt"))
    cloth = add_cloth(ann, design, accept_flaws: true)
    expect tally(ann, design) == "unknown 10/0/25"
    expect finish(ann, cloth).status() == 200 and update_dyes(ann, cloth).status() == 200
    expect preview(ann, design, "dyes.txt", full_table()).text_at("after.verdict") == "right"

    save(ann, workshop, "dyes.txt", full_table())
    expect tally(ann, cloth) == "unknown 10/0/25" and unpacked(ann, cloth) == flower_with(empty)
  })
}
