// Previewing a replacement: what it foretells, when it's refused, and which other designs a new dye
// table could change.
import json
import random
import tasks
import server/scenarios { TestClient }
import ../model { Hue, Results, Sketch }
import ../sample
import ./helpers {
  add_cloth, add_design, cloth_path, finish, found_workshop, full_table, hire, olive_table, preview,
  refusal, save, short_table, sign_up, start_cloth, steps_or_error, update_dyes, upload,
  useless_table, with_flower, with_sample, with_server,
}

test "a preview changes nothing, and foretells the check after the real replacement"
    with scenarios {
  with_sample((ann, workshop, design) => {
    (name, text, verdict) = each(
      ("second.txt", sample.leaky_second, "wrong"),
      ("second.txt", sample.flipped_second, "inconsistent"),
      ("chart.txt", "w = white\n1....2\n.w....\n......\n3.....", "right"),
      ("baths.txt", "cloth white\ndye red", "unknown"),
      ("dyes.txt", useless_table, "unknown"),
      ("new.txt", "1#", "right"),
    )
    before = ann.get("{design}/check")
    previewed = preview(ann, design, name, text)
    expect ann.get("{design}/check").body == before.body
    expect previewed.text_at("after.verdict") == verdict
    expect before.body.ends_with(previewed.json_at("before")[1..])

    path = if name == "dyes.txt" {
      "{workshop}/dyes"
    } else {
      "{design}/files/{name}?if_version={previewed.text_at("version")}"
    }

    expect ann.put(path, text, :text).status() == 200
    expect ann.get("{design}/check").body.ends_with(previewed.json_at("after")[1..])
  })
}

test "previews that run beside an upload leave only the upload's file" with scenarios {
  with_sample((ann, _, design) => {
    statuses = simulate(only: [], () => tasks.map_index(3, task => {
      if task == 1 {
        upload(ann, design, "second.txt", sample.leaky_second).status()
      } else {
        preview(ann, design, "second.txt", "1#").status()
      }
    }))

    expect statuses == [200, 200, 200]
    expect ann.get("{design}/files/second.txt").body == sample.leaky_second
    expect scenarios.stored_rows("originals").size == sample.files().size
  })
}

test "a preview refuses a file that an upload would" with scenarios {
  with_sample((ann, _, design) => {
    expect preview(ann, design, "first.txt", "1x").text_at("error") == "bad_file"
    expect preview(ann, design, "First", "1#").text_at("error") == "bad_name"
  })
}

test "a preview looks at its caller and its design before its file, and an upload after"
    with scenarios {
  with_flower((ann, workshop, design) => {
    (adi, _) = hire(ann, workshop, "adi", "artisan")
    bo = sign_up("bo")
    for name in ["heart.txt", "dyes.txt"] {
      expect steps_or_error(preview(ann, design, name, "?")) == "400 bad_file"
      expect preview(adi, design, name, "?").status() == 403
      expect preview(bo, design, name, "?").status() == 404
      expect preview(ann, "{workshop}/designs/none", name, "?").status() == 404
      for caller in [ann, adi, bo] {
        expect steps_or_error(upload(caller, design, name, "?")) == "400 bad_file"
      }
    }
  })
}

test "a preview of a 121st file is refused, as its upload is" with scenarios {
  with_sample((ann, _, design) => {
    for i in 5..120 { save(ann, design, "{i}.txt", "1#") }
    previewed = preview(ann, design, "more.txt", "1#")
    expect previewed.status() == 409 and previewed.text_at("error") == "too_many_files"
    expect refusal(previewed) == refusal(upload(ann, design, "more.txt", "1#"))
    expect preview(ann, design, "5.txt", "1#").status() == 200
    expect preview(ann, design, "dyes.txt", useless_table).status() == 200
  })
}

// Adds designs whose layers are all different, until the server's one workshop has 5,000 files.
fn fill_workshop(designer: TestClient, workshop: Str) {
  layers = List.filled_by(5_000 - scenarios.stored_rows("originals").size, i => {
    "9{i.to_radix(2, 13).replace("0", ".").replace("1", "#")}"
  })

  for texts in layers.chunks(20) {
    design = add_design(designer, workshop, Map())
    for at, text in texts { save(designer, design, "{at}.txt", text) }
  }
}

test "a preview of a workshop's 5,001st file is refused, unless it frees another" with scenarios {
  set_time_limit(5m)
  with_server(() => {
    ann = sign_up("ann")
    workshop = found_workshop(ann)
    a = ".....2\n.#....\n..#...\n3....."
    design = add_design(ann, workshop, Map.of_pairs([
      ("dyes.txt", short_table),
      ("chart.txt", "w = white\nb = blue\n1....2\n.wbbb.\n.bwbb.\n3....."),
      ("baths.txt", "cloth white\nwax a.txt\ndye indigo"),
      ("a.txt", a),
      ("spare.txt", "1#"),
    ]))
    expect start_cloth(ann, design).status() == 201
    save(ann, workshop, "dyes.txt", "white + indigo = blue")
    cloth = add_cloth(ann, design)
    fill_workshop(ann, workshop)

    for (name, text) in [("more.txt", "2#"), ("a.txt", "2#"), ("dyes.txt", "a + b = c")] {
      expect refusal(preview(ann, design, name, text))
        == (409, "conflict", "A workshop may keep 5,000 different files.")
    }

    expect preview(ann, design, "spare.txt", "2#").status() == 200
    expect preview(ann, design, "more.txt", a).status() == 200

    // The workshop goes back to the table that the first cloth holds. Only the second cloth then
    // holds its own, which stops counting once it's updated.
    save(ann, design, "spare.txt", "#1")
    save(ann, workshop, "dyes.txt", short_table)
    expect finish(ann, cloth).status() == 200
    expect upload(ann, design, "more.txt", "2#").status() == 409
    expect update_dyes(ann, cloth).status() == 200
    expect preview(ann, design, "more.txt", "2#").status() == 200
    save(ann, design, "more.txt", "2#")
    expect upload(ann, design, "last.txt", "3#").status() == 409
  })
}

// Filling a workshop is slow, so this draws one long run. A few texts come and go at both limits,
// held by several names, designs and cloths. All but the last will do as a layer or as a comment.
test "at either limit, a preview is refused just as its upload is" with scenarios {
  set_time_limit(5m)
  texts = ["#1", "#1.", "#1..", "#1#", "#1##", "#1.#", "#1#.", "?"]
  with_server(() => {
    ann = sign_up("ann")
    workshop = found_workshop(ann)
    files: Map<Text, Text> = Map.of_pairs([
      ("dyes.txt", "{texts[0]}\n{useless_table}"),
      ("chart.txt", "r = red\nr1"),
      ("baths.txt", "cloth red\nwax a.txt"),
      ("a.txt", texts[1]),
      ("b.txt", texts[2]),
    ])
    designs = List.filled_by(2, _ => add_design(ann, workshop, files))
    for i in 4..120 { save(ann, designs[0], "{i}.txt", "1#") }
    fill_workshop(ann, workshop)

    var rng = random.new(1), cloths = List<Text>(), answers = Set<Text>()
    for _ in 0..1_000 {
      design = designs[rng.below(2)]
      name = ["a.txt", "b.txt", "c.txt", "dyes.txt"][rng.below(4)]
      match rng.below(12) {
        0 => _ = ann.delete("{design}/files/{name}")
        1 => {
          started = start_cloth(ann, design)
          if started.status() == 201 { cloths.push(cloth_path(design, started)) }
        }
        2 | 3 => if cloths.pop() is some(cloth) {
          expect finish(ann, cloth).status() == 200 and ann.delete(cloth).status() == 204
        }
        else => {
          drawn = texts[rng.below(texts.size)]
          text = if name == "dyes.txt" { "{drawn}\n{useless_table}" } else { copy drawn }
          before = ann.get(design).body
          previewed = preview(ann, design, name, text)
          expect ann.get(design).body == before

          saved = upload(ann, design, name, text)
          expect previewed.status() == saved.status()
          if saved.status() != 200 { expect previewed.body == saved.body }
          _ = answers.add(if saved.status() == 200 { "saved" } else { saved.text_at("error") })
        }
      }
    }

    expect answers.keys().sorted() == ["bad_file", "conflict", "saved", "too_many_files"]
  })
}

const blue_chart = "b = blue\n1.\nbb"

fn add_blue(designer: TestClient, workshop: Str) -> Text {
  files: Map<Text, Text> =
    Map.of_pairs([("chart.txt", blue_chart), ("baths.txt", "cloth white\ndye indigo")])
  add_design(designer, workshop, files, title: "Blue")
}

// Expects a preview of `table` on `design` to list just the designs at these paths.
fn expect_listed(designer: TestClient, design: Str, table: Str, others: [Text]) {
  entries = others.map(path => {
    other = designer.get(path)
    json.object().put("id", other.text_at("id")).put("name", other.text_at("name")).finish()
  })

  expect preview(designer, design, "dyes.txt", table).json_at("other_designs")
    == "[{entries.join(",")}]"
}

test "a table's preview lists the other designs that could meet a changed combination"
    with scenarios {
  with_flower((ann, workshop, flower) => {
    blue = add_blue(ann, workshop)
    sun = add_design(ann, workshop, Map(), title: "Sun")
    save(ann, sun, "baths.txt", "cloth white\ndye yellow")
    blank = add_design(ann, workshop, Map(), title: "Blank")
    _ = add_cloth(ann, flower)

    expect_listed(ann, blue, olive_table(), [flower])
    expect preview(ann, blue, "dyes.txt", olive_table()).int_at("changes.changed_cells") == 0
    expect_listed(ann, flower, olive_table(), [])
    expect_listed(ann, sun, full_table().replace("blue", "navy"), [flower, blue])
    expect_listed(ann, blue, full_table().replace("white + yellow = yellow\n", ""), [flower, sun])
    expect_listed(ann, blank, olive_table(), [flower])

    reworded = full_table().upper_ascii().lines().reversed().join("\n")
    expect_listed(ann, blue, "{reworded}\nblue + yellow = green", [])

    heart = preview(ann, flower, "heart.txt", sample.flower()["heart.txt"])
    expect heart.status() == 200 and not heart.contains("other_designs")
  })
}

test "what a design could meet goes by today's table, whatever its wax does" with scenarios {
  with_flower((ann, workshop, flower) => {
    blue = add_blue(ann, workshop)
    masked = add_design(ann, workshop, Map.of_pairs([
      ("chart.txt", blue_chart),
      ("all.txt", "1.\n##"),
      ("baths.txt", "cloth white\nwax all.txt\ndye yellow\nremove all.txt\ndye indigo"),
    ]))
    _ = add_design(ann, found_workshop(ann), sample.flower())

    expect_listed(ann, blue, olive_table(), [flower, masked])
    expect preview(ann, masked, "dyes.txt", olive_table()).int_at("changes.changed_cells") == 0

    save(ann, workshop, "dyes.txt", short_table)
    expect_listed(ann, blue, full_table(), [flower, masked])
    expect_listed(ann, blue, "{short_table}\ngreen + indigo = black", [])
  })
}

test "a table's preview and its list are both from before an upload, or both from after"
    with scenarios {
  with_flower((ann, workshop, _) => {
    blue = add_blue(ann, workshop)
    before = preview(ann, blue, "dyes.txt", olive_table())
    replies = simulate(only: [], () => tasks.map_index(2, task => {
      if task == 0 {
        upload(ann, workshop, "dyes.txt", olive_table())
      } else {
        preview(ann, blue, "dyes.txt", olive_table())
      }
    }))

    after = preview(ann, blue, "dyes.txt", olive_table())
    expect before.int_at("other_designs.size") == 1 and after.int_at("other_designs.size") == 0
    expect replies[0].status() == 200 and [before.body, after.body].has(replies[1].body)
  })
}

// A combination and its new result. Tables that were drawn apart would differ in nearly every line.
type Edits = List<(Hue, Hue, Hue?)> where it.size <= 2

test "an upload changes only designs that its preview listed, which are just the model's" (
  results: Results,
  edits: Edits,
  drawn: [Sketch; 3],
) with scenarios {
  set_time_limit(120s)
  var edited = results
  for (cloth, dye, hue) in edits { edited[Int(cloth)][Int(dye)] = hue }
  sketches = drawn.map(sketch => sketch.after(:dyes(results)))
  wanted = sketches[0].after(:dyes(edited))
  if not wanted.can_upload("dyes.txt") { return }

  with_server(() => {
    ann = sign_up("ann")
    workshop = found_workshop(ann)
    designs = sketches.map(sketch => {
      add_design(ann, workshop, sketch.files().filter((name, _) => sketch.can_upload(name)))
    })

    listed = [1, 2].filter(at => sketches[at].could_meet_change(edited)).map(at => designs[at])
    expect_listed(ann, designs[0], wanted.files()["dyes.txt"], listed)

    unlisted = designs[1..].filter(design => not listed.has(design))
    before = unlisted.map(design => ann.get("{design}/check"))
    save(ann, workshop, "dyes.txt", wanted.files()["dyes.txt"])
    for at, design in unlisted {
      after = ann.get("{design}/check")
      expect after.body
        == before[at].body.replace(before[at].text_at("version"), after.text_at("version"))
    }
  })
}
