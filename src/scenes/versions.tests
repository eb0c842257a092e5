// Writes that are given an `if_version`, and those that come with something they wouldn't read.
import tasks
import server/scenarios { Reply, TestClient, anonymous }
import ../originals
import ../sample
import ./helpers {
  add_cloth, finish, hire, named, new_cloth, olive_table, preview, save, sign_up, steps_or_error,
  tally, upload, useless_table, with_flower, with_sample,
}

test "of two designers who saw the same version, only one replaces a file" with scenarios {
  with_sample((ann, _, design) => {
    path = "first.txt?if_version={ann.get(design).text_at("version")}"
    statuses =
      simulate(only: [], () => tasks.map_index(2, i => upload(ann, design, path, "{i}#").status()))
    expect statuses.sorted() == [200, 409]
    expect ann.get("{design}/files/first.txt").body == if statuses[0] == 200 { "0#" } else { "1#" }
  })
}

test "a cloth doesn't start if the version in its address is out of date" with scenarios {
  with_sample((ann, workshop, design) => {
    seen = ann.get(design).text_at("version")
    save(ann, design, "spare.txt", "1#")
    expect ann.post("{workshop}/cloths?if_version={seen}", new_cloth(ann, design)).status() == 409
  })
}

test "a cloth starts just if its query's version and its body's are each right or absent"
    with scenarios {
  with_flower((ann, workshop, design) => {
    right = ann.get(design).text_at("version")
    choices: List<(Text?, Bool)> = [
      (none, true),
      (some(right), true),
      (some("stale"), false),
      (some(""), false),
    ]
    for (in_query, is_query_good) in choices {
      query = if in_query is some(version) { "?if_version={version}" } else { "" }
      for (in_body, is_body_good) in choices {
        reply = ann.post("{workshop}/cloths{query}", new_cloth(ann, design, if_version: in_body))
        if is_query_good and is_body_good {
          expect reply.status() == 201
        } else {
          expect steps_or_error(reply) == "409 changed"
        }
      }
    }

    expect ann.get("{workshop}/cloths").int_at("items.size") == 4
  })
}

test "whatever acts on a design's files does so just for the version that it's given"
    with scenarios {
  with_sample((ann, workshop, design) => {
    (method, path, body) = each(
      ("PUT", "{workshop}/dyes", "a + b = c"),
      ("PUT", "{design}/files/first.txt", "1#"),
      ("DELETE", "{design}/files/first.txt", ""),
      ("DELETE", copy design, ""),
      ("POST", "{workshop}/cloths", new_cloth(ann, design)),
    )
    is_table = path.ends_with("/dyes")
    earlier = if is_table {
      originals.digest_of(sample.dyes)
    } else {
      ann.get(design).text_at("version")
    }

    dyes = upload(ann, workshop, "dyes.txt", "# New\n{sample.dyes}").text_at("version")
    before = ann.get(design)
    for version in [earlier, ""] {
      expect ann.call(method, "{path}?if_version={version}", body).text_at("error") == "changed"
    }

    expect ann.get(design).body == before.body
    expect ann.get("{workshop}/cloths").int_at("items.size") == 0
    current = if is_table { dyes } else { before.text_at("version") }
    expect ann.call(method, "{path}?if_version={current}", body).status() is 200 | 201 | 204
  })
}

// Expects a 400 whose message names what wasn't taken.
fn expect_not_taken(reply: Reply, what: Str) {
  expect reply.status() == 400 and reply.text_at("error") == "bad_request"
  expect reply.text_at("message").contains(what)
}

test "a version that's misspelled, or sent as If-Match, is refused" with scenarios {
  with_flower((ann, workshop, design) => {
    (heart, tips) = ("{design}/files/heart.txt", sample.flower()["tips.txt"])
    before = ann.get(design)
    version = before.text_at("version")
    expect_not_taken(ann.put("{heart}?if-version=stale", tips, :text), "if-version")
    expect_not_taken(ann.put("{heart}?ifVersion=stale", tips, :text), "ifVersion")
    expect_not_taken(ann.with_header("If-Match", `"stale"`).put(heart, tips, :text), "If-Match")
    expect_not_taken(ann.put("{heart}?if_version={version}&force=1", tips, :text), "force")
    expect_not_taken(ann.put("{workshop}/dyes?version=stale", olive_table(), :text), "version")

    wanted = new_cloth(ann, design)
    expect_not_taken(ann.post("{workshop}/cloths?ifVersion=stale", wanted), "ifVersion")
    expect ann.get("{workshop}/cloths").int_at("items.size") == 0
    expect ann.get(design).body == before.body

    expect steps_or_error(ann.put("{heart}?if_version=stale", tips, :text)) == "409 changed"
    expect ann.put("{heart}?if_version={version}", tips, :text).status() == 200
    expect ann.get("{workshop}/designs?x=1").status() == 200
  })
}

test "a version that's sent in a body, or to delete a cloth, is refused" with scenarios {
  with_flower((ann, workshop, design) => {
    cloth = add_cloth(ann, design)
    expect finish(ann, cloth, "not json").status() == 200
    save(ann, workshop, "dyes.txt", olive_table())
    stale = `{"if_version": "stale"}`
    expect_not_taken(ann.post("{cloth}/dyes", stale), "body")
    for path in [cloth, design, "{design}/files/heart.txt"] {
      expect_not_taken(ann.call("DELETE", path, stale), "body")
    }

    expect_not_taken(ann.delete("{cloth}?if_version=stale"), "if_version")
    expect tally(ann, cloth) == "right 35/0/0" and ann.get(design).int_at("files.size") == 6

    expect ann.post("{cloth}/dyes", `{}`).status() == 200 and tally(ann, cloth) == "wrong 15/20/0"
    expect ann.delete(design).status() == 204
  })
}

test "a read or a preview still ignores what it doesn't take, and a stranger still gets 401"
    with scenarios {
  with_sample((ann, workshop, design) => {
    matching = ann.with_header("if-match", `"stale"`)
    expect matching.call("GET", "{design}?x=1", "a body").body == ann.get(design).body
    expect preview(matching, design, "first.txt?if_version=stale&x=1", "1#").status() == 200
    expect matching.post("/workshops?x=1", named("Solo")).status() == 201
    expect anonymous().call("DELETE", "{design}?x=1", "a body").status() == 401
    expect ann.delete("{workshop}/dyes?x=1").status() == 405
  })
}

test "a parameter is refused before the caller's role or idempotency key is looked at"
    with scenarios {
  with_flower((ann, workshop, design) => {
    (adi, _) = hire(ann, workshop, "adi", "artisan")
    bo = sign_up("bo")
    forced = "{design}?force=1"
    for caller in [adi, bo] { expect_not_taken(caller.delete(forced), "force") }
    expect bo.delete(forced).body == bo.delete(forced.replace(workshop, "/workshops/none")).body
    expect adi.delete(design).status() == 403 and bo.delete(design).status() == 404

    repeating = ann.with_header("idempotency-key", "k")
    statuses = ["", "?force=1", ""].map(
      query => repeating.post("{workshop}/designs{query}", named("Parang")).status()
    )
    expect statuses == [201, 400, 201]
    expect ann.get("{workshop}/designs").int_at("items.size") == 2
  })
}

test "recording a step ignores its body, and taking it back takes an empty object of up to 64 KiB"
    with scenarios {
  with_flower((ann, _, design) => {
    done = "{add_cloth(ann, design)}/steps/1/done"
    expect steps_or_error(ann.post(done, `{"if_version": "stale"}`)) == "200 1"
    expect ann.call("DELETE", done, "\{{" ".repeat(65_535)}}").status() == 413
    expect steps_or_error(ann.call("DELETE", done, "\{{" ".repeat(65_534)}}")) == "200 0"
  })
}

test "If-None-Match and If-Unmodified-Since are ignored" with scenarios {
  with_flower((ann, _, design) => {
    (header, value) =
      each(("If-None-Match", "*"), ("If-Unmodified-Since", "Mon, 01 Jan 2001 00:00:00 GMT"))
    tips = sample.flower()["tips.txt"]
    save(ann.with_header(header, value), design, "heart.txt", tips)
    expect ann.get("{design}/files/heart.txt").body == tips
  })
}

// A request that works, and the route that takes it.
data Write { route: Text, path: Text, body: Text = "" }

fn Write.method(self) -> Str { @route.cut(' ').0 }

// One of each write under a workshop, in an order in which they all work.
fn every_write(owner: TestClient, workshop: Str, design: Str) -> List<Write> {
  (_, person) = hire(owner, workshop, "adi", "artisan")
  cloth = add_cloth(owner, design)
  [
    Write { route: "PUT /people/:id", path: person, body: `{"role":"designer"}` },
    Write { route: "DELETE /people/:id", path: person },
    Write { route: "POST /designs", path: "{workshop}/designs", body: named("Parang") },
    Write { route: "POST /cloths", path: "{workshop}/cloths", body: new_cloth(owner, design) },
    Write { route: "PUT /dyes", path: "{workshop}/dyes", body: useless_table },
    Write { route: "POST /cloths/:id/steps/:n/done", path: "{cloth}/steps/1/done" },
    Write { route: "DELETE /cloths/:id/steps/:n/done", path: "{cloth}/steps/1/done" },
    Write { route: "POST /cloths/:id/finish", path: "{cloth}/finish" },
    Write { route: "POST /cloths/:id/dyes", path: "{cloth}/dyes" },
    Write { route: "DELETE /cloths/:id", path: cloth },
    Write { route: "PUT /designs/:id/files/:name", path: "{design}/files/first.txt", body: "1#" },
    Write { route: "DELETE /designs/:id/files/:name", path: "{design}/files/first.txt" },
    Write { route: "DELETE /designs/:id", path: design },
  ]
}

fn stored_work() -> List<scenarios.StoredRow> {
  tables = ["workshops", "people", "designs", "cloths", "originals"]
  tables.flat_map(name => scenarios.stored_rows(name))
}

// This fails until a new write is added to `every_write`.
test "no write goes ahead with a parameter, an If-Match or a body that it ignores" with scenarios {
  with_sample((ann, workshop, design) => {
    writes = every_write(ann, workshop, design)
    routes = scenarios.served_routes().filter_map(((method, pattern)) => {
      rest = try pattern.strip_prefix("/workshops/:workshop")
      if method == "GET" or rest.contains("/preview/") { none } else { "{method} {rest}" }
    })

    expect writes.map(write => write.route).sorted() == routes.sorted()

    for write in writes {
      (method, path, body, before) = (write.method(), write.path, write.body, stored_work())
      for name in ["if-version", "IF_VERSION", "if_version%20", "if_version[]", "from", "%ff", ""] {
        for query in ["{name}=stale", "{name}=", "&{name}=stale&", "if_version=stale&{name}=1"] {
          expect ann.call(method, "{path}?{query}", body).status() == 400
        }
      }

      // The space arrives as an empty value, which a scene's client wouldn't send.
      for tag in [`"stale"`, "*", " "] {
        expect_not_taken(ann.with_header("if-match", tag).call(method, path, body), "If-Match")
      }

      // A route either obeys a version or refuses it, however its name is escaped.
      obeys = write.route is "PUT /dyes" | "POST /cloths" | "POST /cloths/:id/dyes"
        or write.route.contains("/designs/:id")
      for query in ["if_version=stale", "if%5fversion=stale", "if_version", "&if_version=a;b=c"] {
        expect steps_or_error(ann.call(method, "{path}?{query}", body))
          == if obeys { "409 changed" } else { "400 bad_request" }
      }

      takes_no_body = method == "DELETE" or write.route == "POST /cloths/:id/dyes"
      if takes_no_body {
        for other in [`{"if_version":"stale"}`, "if_version=stale", "null", "[]", " ", `{}{}`] {
          expect_not_taken(ann.call(method, path, other), "body")
        }
      }

      expect stored_work() == before
      expect ann.call(method, "{path}?", if takes_no_body { `{}` } else { body }).status() is 200
        | 201 | 204
      expect stored_work() != before
    }
  })
}
