// Bringing a cloth's dye table up to date, which these tests call an update.
import tasks
import server/scenarios { TestClient, kill, start }
import ../originals
import ../sample
import ./helpers {
  abandon, add_cloth, finish, flower_with, found_workshop, full_table, hire, map_at, record,
  refusal, save, short_table, sign_up, steps_or_error, tally, unpacked, update_dyes, upload,
  useless_table, with_flower, with_sample,
}

// Takes a cloth of the flower through its steps under the short table, and returns its path.
fn make_trial(designer: TestClient, workshop: Str, design: Str) -> Text {
  save(designer, workshop, "dyes.txt", short_table)
  trial = add_cloth(designer, design, accept_flaws: true)
  for step in 1..=5 { expect record(designer, trial, step).status() == 200 }
  expect finish(designer, trial).status() == 200
  trial
}

test "a trial shows its colors once it's updated, and keeps its other files and its record"
    with scenarios {
  with_flower((ann, workshop, design) => {
    trial = make_trial(ann, workshop, design)
    (before, steps) = (ann.get(trial), ann.get("{trial}/steps"))
    scenarios.wait(1h)
    save(ann, workshop, "dyes.txt", full_table())
    expect tally(ann, trial) == "unknown 15/0/20"

    updated = update_dyes(ann, trial)
    expect steps_or_error(updated) == "200 5" and updated.body == ann.get(trial).body
    expect tally(ann, trial) == "right 35/0/0"
    expect ann.get("{trial}/check").json_at("missing_combinations") == "[]"
    expect ann.get("{trial}/cells/2/2").text_at("steps.4.color") == "green"
    expect unpacked(ann, trial) == sample.flower()
    expect updated.json_at("files") == ann.get(design).json_at("files")

    version = updated.text_at("version")
    expect version != before.text_at("version")
    expect ann.get("{trial}/originals").header("x-design-version") == version
    for route in ["check", "steps", "steps/5", "cells/2/2"] {
      expect ann.get("{trial}/{route}").text_at("version") == version
    }

    for field in ["name", "design", "started_at", "finished_at", "steps_done"] {
      expect updated.json_at(field) == before.json_at(field)
    }

    expect ann.get("{trial}/steps").json_at("steps") == steps.json_at("steps")
    again = update_dyes(ann, trial)
    expect again.status() == 200 and again.body == updated.body
  })
}

test "a trial takes a table that makes it wrong, and keeps it until it's updated again"
    with scenarios {
  with_flower((ann, workshop, design) => {
    trial = make_trial(ann, workshop, design)
    save(ann, workshop, "dyes.txt", "{short_table}\nyellow + indigo = olive")
    expect update_dyes(ann, trial).status() == 200 and tally(ann, trial) == "wrong 15/20/0"
    last = ann.get("{trial}/steps/5")
    expect map_at(last, "colors")
      == "1.......2 / .aaabaaa. / .aawwwaa. / .bwwywwb. / .aawwwaa. / .aaabaaa. / 3........"
    expect last.json_at("legend")
      == `[{"letter":"a","color":"olive"},{"letter":"b","color":"blue"},`
        + `{"letter":"w","color":"white"},{"letter":"y","color":"yellow"}]`

    save(ann, workshop, "dyes.txt", full_table())
    expect tally(ann, trial) == "wrong 15/20/0"
    expect update_dyes(ann, trial).status() == 200 and tally(ann, trial) == "right 35/0/0"
  })
}

test "a trial takes the whole table, even without a line that it had" with scenarios {
  with_flower((ann, workshop, design) => {
    trial = make_trial(ann, workshop, design)
    save(ann, workshop, "dyes.txt", "white + yellow = yellow\nyellow + indigo = green")
    expect update_dyes(ann, trial).status() == 200 and tally(ann, trial) == "unknown 31/0/4"
    expect ann.get("{trial}/check").json_at("missing_combinations")
      == `[{"cloth":"white","dye":"indigo"}]`
  })
}

test "an update outlasts a restart, and a table is kept just while a trial holds it"
    with scenarios {
  with_flower((ann, workshop, design) => {
    (first, second) = (make_trial(ann, workshop, design), make_trial(ann, workshop, design))
    before = ann.get(second).body
    save(ann, workshop, "dyes.txt", full_table())
    expect update_dyes(ann, first).status() == 200
    kill()
    start([])

    expect tally(ann, first) == "right 35/0/0" and tally(ann, second) == "unknown 15/0/20"
    expect ann.get(second).body == before and unpacked(ann, second) == flower_with(short_table)
    expect ann.delete(second).status() == 204 and unpacked(ann, first) == sample.flower()
    expect scenarios.stored_rows("originals").size == 6

    save(ann, workshop, "dyes.txt", useless_table)
    expect scenarios.stored_rows("originals").size == 7
    expect update_dyes(ann, first).status() == 200
      and unpacked(ann, first) == flower_with(useless_table)
    expect scenarios.stored_rows("originals").size == 6
  })
}

test "a trial is updated whatever has become of its design" with scenarios {
  with_flower((ann, workshop, design) => {
    (first, second) = (make_trial(ann, workshop, design), make_trial(ann, workshop, design))
    save(ann, workshop, "dyes.txt", full_table())
    save(ann, design, "heart.txt", sample.flower()["tips.txt"])
    before = ann.get(design).body
    expect update_dyes(ann, first).status() == 200 and tally(ann, first) == "right 35/0/0"
    expect unpacked(ann, first) == sample.flower() and ann.get(design).body == before

    expect ann.delete(design).status() == 204
    expect update_dyes(ann, second).status() == 200 and tally(ann, second) == "right 35/0/0"
  })
}

test "an update's if_version is the SHA-256 of the workshop's table" with scenarios {
  with_flower((ann, workshop, design) => {
    trial = make_trial(ann, workshop, design)
    save(ann, workshop, "dyes.txt", full_table())
    stale = [originals.digest_of(short_table), "", ann.get(design).text_at("version")]

    // The second time, the trial already has the table.
    for expected in ["unknown 15/0/20", "right 35/0/0"] {
      for version in stale {
        expect steps_or_error(ann.post("{trial}/dyes?if_version={version}", "")) == "409 changed"
      }

      expect tally(ann, trial) == expected
      expect ann.post("{trial}/dyes?if_version={originals.digest_of(full_table())}", "").status()
        == 200
    }
  })
}

test "only a designer or an owner updates a trial" with scenarios {
  with_flower((ann, workshop, design) => {
    (adi, _) = hire(ann, workshop, "adi", "artisan")
    (dewi, _) = hire(ann, workshop, "dewi", "designer")
    (trial, made_up) = (make_trial(ann, workshop, design), "{workshop}/cloths/none")
    before = ann.get(trial).body
    save(ann, workshop, "dyes.txt", full_table())

    bo = sign_up("bo")
    elsewhere = trial.replace(workshop, found_workshop(bo))
    queries = [short_table, full_table()].map(table => "?if_version={originals.digest_of(table)}")
    for query in queries + [""] {
      expect steps_or_error(adi.post("{trial}/dyes{query}", "")) == "403 not_allowed"
      for path in [trial, elsewhere] {
        refused = bo.post("{path}/dyes{query}", "")
        expect refused.status() == 404 and refusal(refused) == refusal(update_dyes(bo, made_up))
      }
    }

    expect ann.get(trial).body == before
    expect update_dyes(dewi, trial).status() == 200 and update_dyes(dewi, made_up).status() == 404
  })
}

test "a cloth in progress keeps its table, until it's finished or abandoned" with scenarios {
  with_flower((ann, workshop, design) => {
    save(ann, workshop, "dyes.txt", short_table)
    cloth = add_cloth(ann, design, accept_flaws: true)
    for step in 1..=each(0, 2, 5) { expect record(ann, cloth, step).status() == 200 }
    before = ann.get(cloth).body
    unchanged = update_dyes(ann, cloth)
    expect unchanged.status() == 200 and unchanged.body == before

    save(ann, workshop, "dyes.txt", full_table())
    expect steps_or_error(update_dyes(ann, cloth)) == "409 in_progress"
    expect steps_or_error(ann.post("{cloth}/dyes?if_version=stale", "")) == "409 changed"
    expect ann.get(cloth).body == before and unpacked(ann, cloth) == flower_with(short_table)

    expect finish(ann, cloth, abandon).status() == 200
    expect update_dyes(ann, cloth).status() == 200 and unpacked(ann, cloth) == sample.flower()
  })
}

// With an unused layer, a cloth starts with a version that isn't that of its own files.
test "a trial's version changes just when its table's bytes do" with scenarios {
  with_flower((ann, workshop, design) => {
    save(ann, design, "spare.txt", "1#")
    trial = make_trial(ann, workshop, design)
    var version = ann.get(trial).text_at("version")
    expect update_dyes(ann, trial).text_at("version") == version

    for table in ["\u{feff}{short_table} \r\n", copy short_table] {
      save(ann, workshop, "dyes.txt", table)
      updated = ann.post("{trial}/dyes", `{}`)
      expect updated.text_at("version") != version and unpacked(ann, trial) == flower_with(table)
      version = updated.text_at("version")
    }
  })
}

// Runs a scene with Ann, her workshop's path, and that of a finished cloth of the sample. The
// workshop's table has been replaced since, so only the cloth holds its own.
fn with_outdated_cloth(scene: fn(TestClient, Str, Str)) {
  with_sample((ann, workshop, design) => {
    cloth = add_cloth(ann, design)
    expect finish(ann, cloth).status() == 200
    save(ann, workshop, "dyes.txt", useless_table)
    scene(ann, workshop, cloth)
  })
}

test "what's read during an update is all from before it, or all from after" with scenarios {
  with_outdated_cloth((ann, _, cloth) => {
    path = "{cloth}/{each("check", "steps/5", "cells/2/4", "originals")}"
    before = ann.get(path)
    replies = simulate(only: [], () => tasks.map_index(2, task => {
      if task == 0 { update_dyes(ann, cloth) } else { ann.get(path) }
    }))

    after = ann.get(path)
    expect replies[0].status() == 200 and after.bytes() != before.bytes()
    like = if replies[1].contains(replies[0].text_at("version")) { after } else { before }
    expect replies[1].bytes() == like.bytes()
  })
}

test "an update never takes a table that replaced the one it asked for" with scenarios {
  with_outdated_cloth((ann, workshop, cloth) => {
    replies = simulate(only: [], () => tasks.map_index(2, task => {
      if task == 0 {
        ann.post("{cloth}/dyes?if_version={originals.digest_of(useless_table)}", "")
      } else {
        upload(ann, workshop, "dyes.txt", short_table)
      }
    }))

    expect replies[1].status() == 200 and ann.get("{workshop}/dyes").body == short_table
    expect [("200 0", useless_table), ("409 changed", sample.dyes)].has(
      (steps_or_error(replies[0]), unpacked(ann, cloth)["dyes.txt"])
    )
  })
}

test "a cloth that's deleted as it's updated leaves no table behind" with scenarios {
  with_outdated_cloth((ann, _, cloth) => {
    statuses = simulate(only: [], () => tasks.map_index(2, task => {
      if task == 0 { update_dyes(ann, cloth).status() } else { ann.delete(cloth).status() }
    }))

    expect statuses == [200, 204] or statuses == [404, 204]
    expect ann.get(cloth).status() == 404 and scenarios.stored_rows("originals").size == 6
  })
}

// This runs many times, with a crash, a power loss, a full disk or a failed sync at each write.
test "whatever fails, a cloth has one whole table, and a retried update takes no later one"
    with scenarios {
  with_outdated_cloth((ann, workshop, cloth) => {
    before = ann.get(cloth).text_at("version")
    repeating = ann.with_header("idempotency-key", "k")
    reply = simulate(() => update_dyes(repeating, cloth))
    is_updated = ann.get(cloth).text_at("version") != before
    if reply.end is :status(200) { expect is_updated }
    expect unpacked(ann, cloth)
      == sample.files_with("dyes.txt", if is_updated { useless_table } else { sample.dyes })

    first = update_dyes(repeating, cloth)
    save(ann, workshop, "dyes.txt", short_table)
    expect first.status() == 200 and update_dyes(repeating, cloth).body == first.body
    expect unpacked(ann, cloth) == sample.files_with("dyes.txt", useless_table)
  })
}
