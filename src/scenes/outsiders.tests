// What someone outside a workshop can learn of it, even if they once worked there.
import server/scenarios { anonymous }
import server/two_worlds
import ../sample
import ./helpers {
  add_cloth, add_design, finish, found_workshop, hire, id_of, named, new_cloth, record, save,
  sign_up, start_cloth, take_back, update_dyes, upload, useless_table, with_sample, with_server,
}

test "someone who has left can't get a design again by repeating an upload" with scenarios {
  with_sample((ann, workshop, design) => {
    (dewi, dewi_path) = hire(ann, workshop, "dewi", "designer")
    repeating = dewi.with_header("idempotency-key", "k")
    save(repeating, design, "spare.txt", "1#")
    expect dewi.delete(dewi_path).status() == 204
    expect upload(repeating, design, "spare.txt", "1#").status() == 409
  })
}

test "however someone goes, no write that they repeat shows them the workshop" with scenarios {
  with_sample((ann, workshop, design) => {
    (bo, bo_path) = hire(ann, workshop, "bo", "owner")
    cloth = add_cloth(ann, design)
    writes = [
      ("PUT", copy bo_path, `{"role":"owner"}`),
      ("PUT", "{workshop}/dyes", sample.dyes),
      ("POST", "{workshop}/designs", named("Parang")),
      ("PUT", "{design}/files/spare.txt", "1#"),
      ("POST", "{workshop}/cloths", new_cloth(bo, design)),
      ("POST", "{cloth}/steps/1/done", ""),
      ("DELETE", "{cloth}/steps/1/done", ""),
      ("POST", "{cloth}/finish", ""),
      ("POST", "{cloth}/dyes", ""),
    ]
    for at, (method, path, body) in writes {
      expect bo.with_header("idempotency-key", "{at}").call(method, path, body).status() is 200
        | 201
    }

    remover = each(copy ann, copy bo).with_header("idempotency-key", "going")
    for _ in 0..2 { expect remover.delete(bo_path).status() == 204 }
    for at, (method, path, body) in writes {
      repeat = bo.with_header("idempotency-key", "{at}").call(method, path, body)

      // Starting a cloth reads its design first, and so is refused before it's seen as a repeat.
      expect repeat.text_at("error")
        == if path.ends_with("/cloths") { "not_found" } else { "already_done" }
    }
  })
}

// This runs in two worlds, and Ann uploads her table in only one. Bo then uploads the same text, so
// it would show if workshops shared their originals.
test "nobody outside a workshop can tell what it stores" with scenarios {
  set_time_limit(5m)
  two_worlds.run(with_server, worlds => {
    (ann, bo) = (sign_up("ann"), sign_up("bo"))
    (hers, his) = (found_workshop(ann), found_workshop(bo))
    _ = worlds.secretly(
      owner: ann,
      outsiders: [bo, anonymous()],
      () => upload(ann, hers, "dyes.txt", sample.dyes),
    )
    save(bo, his, "dyes.txt", sample.dyes)
    for outsider in [bo, anonymous()] {
      _ = upload(outsider, "{hers}/designs/x", "first.txt", sample.first)
      _ = start_cloth(outsider, "{hers}/designs/x")
      _ = record(outsider, "{hers}/cloths/x", 1)
      _ = take_back(outsider, "{hers}/cloths/x", 1)
      _ = finish(outsider, "{hers}/cloths/x")
      _ = update_dyes(outsider, "{hers}/cloths/x")
      for path in ["people/x", "cloths/x"] { _ = outsider.delete("{hers}/{path}") }
    }
  })
}

// Every id and word in the scene is tried in every input, so the design has no files.
test "nobody outside a workshop can tell that it has a design" with scenarios {
  set_time_limit(5m)
  two_worlds.run(with_server, worlds => {
    (ann, bo) = (sign_up("ann"), sign_up("bo"))
    hers = found_workshop(ann)
    id = worlds
      .secretly(
        owner: ann,
        outsiders: [bo, anonymous()],
        () => ann.post("{hers}/designs", named("Kawung")),
      )
      .text_at("id")
    for outsider in [bo, anonymous()] {
      _ = upload(outsider, hers, "dyes.txt", useless_table)
      _ = upload(outsider, "{hers}/designs/{id}", "first.txt", sample.first)
      _ = start_cloth(outsider, "{hers}/designs/{id}")
      _ = record(outsider, "{hers}/cloths/{id}", 1)
      _ = take_back(outsider, "{hers}/cloths/{id}", 1)
      _ = finish(outsider, "{hers}/cloths/{id}")
      _ = update_dyes(outsider, "{hers}/cloths/{id}")
      for path in ["people/{id}", "cloths/{id}", "designs/{id}/files/first.txt"] {
        _ = outsider.delete("{hers}/{path}")
      }
    }
  })
}

// Fills in a route's step or cell, with one that the sample has.
fn with_place(pattern: Str) -> Text {
  pattern.replace("/steps/:n", "/steps/1").replace(":row/:column", "2/2")
}

// A design that can be started has too many words for two worlds, so this compares the replies with
// those for a made-up workshop and id. It finds a cloth's routes by itself.
test "no route tells an outsider whether there's such a cloth, and no sheet such a design"
    with scenarios {
  with_sample((ann, hers, design) => {
    bo = sign_up("bo")
    his = found_workshop(bo)
    (adi, adi_path) = hire(ann, hers, "adi", "artisan")
    (in_progress, finished) = (add_cloth(adi, design), add_cloth(adi, design))
    expect record(adi, in_progress, 1).status() == 200
    expect finish(adi, finished).status() == 200
    expect ann.delete(adi_path).status() == 204

    made_up = "0".repeat(id_of(finished).size)
    empty = add_design(ann, hers, Map())
    ids = [made_up] + [in_progress, finished, design, empty].map(path => id_of(path))
    wanted = new_cloth(ann, design)
    routes = scenarios.served_routes()
      .filter(((_, pattern)) => ["/cloths", "/steps", "/cells"].any(part => pattern.contains(part)))
    expect routes.size >= 16
    for (method, route) in routes {
      pattern = with_place(route)
      expect not pattern.replace(":workshop", "").replace(":id", "").has(':')
      body = if method == "POST" and not route.ends_with("/dyes") { copy wanted } else { "" }
      for (outsider, status) in [(copy bo, 404), (copy adi, 404), (anonymous(), 401)] {
        usual =
          outsider.call(method, pattern.replace(":workshop", made_up).replace(":id", made_up), body)
        expect usual.status() == status
        for id in ids {
          for workshop in [hers, his] {
            if workshop == his and not pattern.contains(":id") { continue }
            path = pattern.replace("/workshops/:workshop", workshop).replace(":id", id)
            reply = outsider.call(method, path, body)
            expect reply.status() == status and reply.body == usual.body
          }
        }
      }
    }
  })
}
