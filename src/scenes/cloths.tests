// Starting a cloth, the files that it keeps, and deleting it.
import tasks
import server/scenarios { TestClient, start }
import ../model { Replacement, Results, Sketch }
import ../sample
import ../unzip
import ./helpers {
  add_cloth, add_design, cloth_path, finish, found_workshop, hire, preview, save, sign_up,
  start_cloth, steps_or_error, unpacked, update_dyes, upload, useless_table, with_sample,
  with_server,
}

test "a flawed design starts only if that's accepted, and an inconsistent one never does"
    with scenarios {
  with_sample((ann, workshop, design) => {
    seen = ann.get(design).text_at("version")
    expect start_cloth(ann, design, if_version: seen).status() == 201

    (name, text) = each(("second.txt", sample.leaky_second), ("baths.txt", "cloth white\ndye red"))
    save(ann, design, name, text)
    expect start_cloth(ann, design, if_version: seen).text_at("error") == "changed"
    expect start_cloth(ann, design).text_at("error") == "flawed"
    expect start_cloth(ann, design, accept_flaws: true).status() == 201

    expect ann.delete("{design}/files/chart.txt").status() == 204
    expect start_cloth(ann, design, accept_flaws: true).text_at("error") == "inconsistent"
    expect start_cloth(ann, "{workshop}/designs/none").status() == 404
    expect ann.get("{workshop}/cloths").int_at("items.size") == 2
  })
}

test "a cloth keeps its files and its check, whatever happens to its design" with scenarios {
  with_sample((ann, workshop, design) => {
    (adi, _) = hire(ann, workshop, "adi", "artisan")
    save(ann, design, "spare.txt", "9#")
    first_check = adi.get("{design}/check")
    cloth = add_cloth(adi, design)

    save(ann, design, "second.txt", sample.leaky_second)
    save(ann, workshop, "dyes.txt", "white + yellow = orange")
    expect ann.delete("{design}/files/first.txt").status() == 204
    expect ann.delete(design).status() == 204
    scenarios.power_loss()
    start([])

    download = adi.get("{cloth}/originals")
    expect unzip.unpack(download.bytes()) == sample.files()
    expect download.header("x-design-version") == first_check.text_at("version")
    expect adi.get("{cloth}/check").text_at("verdict") == "right"
    expect adi.get("{cloth}/check").json_at("map") == first_check.json_at("map")
  })
}

test "a cloth can be deleted once it's finished" with scenarios {
  with_sample((ann, workshop, design) => {
    cloth = add_cloth(ann, design)
    expect ann.delete(cloth).text_at("error") == "in_progress"
    finished_at = finish(ann, cloth).text_at("finished_at")
    scenarios.wait(1h)
    expect finish(ann, cloth).text_at("finished_at") == finished_at
    expect ann.delete(design).status() == 204
    expect ann.delete(cloth).status() == 204 and ann.get(cloth).status() == 404
  })
}

test "a cloth never starts with a file that was replaced while it was being checked"
    with scenarios {
  with_sample((ann, _, design) => {
    good = ann.get(design)
    replies = simulate(only: [], () => tasks.map_index(3, task => {
      if task == 1 {
        upload(ann, design, "second.txt", sample.leaky_second)
      } else {
        start_cloth(ann, design)
      }
    }))

    expect replies[1].status() == 200
    for started in [replies[0], replies[2]] {
      expect started.status() == 409 or started.json_at("files") == good.json_at("files")
    }
  })
}

test "a cloth never starts with a dye table that was replaced while it was being checked"
    with scenarios {
  with_sample((ann, workshop, design) => {
    replies = simulate(only: [], () => tasks.map_index(3, task => {
      if task == 1 {
        upload(ann, workshop, "dyes.txt", useless_table)
      } else {
        start_cloth(ann, design)
      }
    }))

    expect replies[1].status() == 200
    for started in [replies[0], replies[2]] {
      if started.status() == 409 { continue }
      expect unpacked(ann, cloth_path(design, started)) == sample.files()
    }
  })
}

// This runs many times, with a crash, a power loss, a full disk or a failed sync at each write.
test "whatever fails, an acknowledged cloth is kept and a retry doesn't start it twice"
    with scenarios {
  with_sample((ann, workshop, design) => {
    artisans = List.filled_by(2, i => ann.with_header("idempotency-key", "key-{i}"))
    replies = simulate(() => tasks.map(artisans, artisan => start_cloth(artisan, design)))
    saved = ann.get("{workshop}/cloths")
    for reply in replies {
      if reply.end is :status(201) { expect saved.contains(reply.text_at("id")) }
    }

    ids = artisans.map(artisan => start_cloth(artisan, design).text_at("id"))
    expect ann.delete(design).status() == 204
    expect artisans.map(artisan => start_cloth(artisan, design).text_at("id")) == ids
    expect ann.get("{workshop}/cloths").int_at("items.size") == 2
  })
}

type Event =
  | replace(Replacement)
  | delete_b
  | start(accept_flaws: Bool)
  | delete_oldest_cloth
  | update_newest_cloth(new_table: Results?, finishes: Bool)
  | power_loss

type Events = List<Event> where it.size <= 10

// Expects a design or a cloth to have the model's verdict, and to download as its needed files.
// `zips` has the first download of each version.
fn expect_like(client: TestClient, path: Str, sketch: Sketch, edit zips: Map<Text, List<u8>>) {
  expect client.get("{path}/check").text_at("verdict") == sketch.verdict().name
  download = client.get("{path}/originals")
  if sketch.verdict() is :inconsistent {
    expect download.text_at("error") == "inconsistent"
  } else {
    expect unzip.unpack(download.bytes()) == sketch.needed_files()
    expect zips.get_or_insert(download.header("x-design-version"), download.bytes())
      == download.bytes()
  }
}

test "a design and its cloths agree with a plain model, whatever is done to them" (
  first: Sketch,
  events: Events,
) with scenarios {
  set_time_limit(120s)
  with_server(() => {
    ann = sign_up("ann")
    workshop = found_workshop(ann)
    design = add_design(ann, workshop, first.files().filter((name, _) => first.can_upload(name)))
    var sketch = first, started = List<(Text, Sketch)>(), finished = Set<Text>()
    var zips = Map<Text, List<u8>>()
    for event in [Event.start(true)] + events {
      match event {
        :replace(replacement) => {
          (wanted, name) = (sketch.after(replacement), replacement.file_name())
          before = ann.get("{design}/check").body
          previewed = preview(ann, design, name, wanted.files()[name])
          expect ann.get("{design}/check").body == before
          saved = upload(ann, design, name, wanted.files()[name])
          if wanted.can_upload(name) {
            expect saved.status() == 200 and before.ends_with(previewed.json_at("before")[1..])
            expect ann.get("{design}/check").body.ends_with(previewed.json_at("after")[1..])
            sketch = wanted
          } else {
            expect saved.text_at("error") == "bad_file" and previewed.body == saved.body
          }
        }
        :delete_b => {
          expect ann.delete("{design}/files/b.txt").status()
            == if sketch.b is none { 404 } else { 204 }
          sketch.b = none
        }
        :start(accept_flaws) => {
          reply = start_cloth(ann, design, accept_flaws)
          match (sketch.verdict(), accept_flaws) {
            (:inconsistent, _) => expect reply.text_at("error") == "inconsistent"
            (:wrong | :unknown, false) => expect reply.text_at("error") == "flawed"
            else => started.push((cloth_path(design, reply), sketch))
          }
        }
        :delete_oldest_cloth => if not started.is_empty() {
          (cloth, _) = started.remove(0)
          expect finish(ann, cloth).status() == 200 and ann.delete(cloth).status() == 204
        }
        :update_newest_cloth(new_table, finishes) => if started.pop() is some((cloth, had)) {
          next = sketch.after(:dyes(new_table else sketch.results))
          saved = upload(ann, design, "dyes.txt", next.files()["dyes.txt"])
          expect saved.status() == if next.can_upload("dyes.txt") { 200 } else { 400 }
          if next.can_upload("dyes.txt") { sketch = next }
          if finishes {
            expect finish(ann, cloth).status() == 200
            _ = finished.add(cloth)
          }

          wanted = Sketch { ..had, results: sketch.results }
          is_allowed = finished.has(cloth) or wanted == had
          expect steps_or_error(update_dyes(ann, cloth))
            == if is_allowed { "200 0" } else { "409 in_progress" }
          started.push((cloth, if is_allowed { wanted } else { had }))
        }
        :power_loss => {
          scenarios.power_loss()
          start([])
        }
      }

      expect_like(ann, design, sketch, edit zips)
      for (cloth, its_own) in started { expect_like(ann, cloth, its_own, edit zips) }
    }

    expect ann.get("{workshop}/cloths").int_at("items.size") == started.size
  })
}
