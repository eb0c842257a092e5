// These tests run the real server on a simulated network, disk and clock.
import tasks
import server/access_test { Customer }
import server/request_search
import server/scenarios { Reply, TestClient, anonymous }
import ./originals
import ./sample
import ./scenes/helpers {
  abandon, add_cloth, add_sample, finish, found_workshop, hire, named, new_cloth, olive_table,
  preview, record, save, sign_up, steps_or_error, take_back, tally, update_dyes, upload,
  useless_table, with_flower, with_sample, with_server,
}

test "of two designers who saw the same version, only one replaces a file" with scenarios {
  with_sample((ann, _, design) => {
    path = "first.txt?if_version={ann.get(design).text_at("version")}"
    statuses =
      simulate(only: [], () => tasks.map_index(2, i => upload(ann, design, path, "{i}#").status()))
    expect statuses.sorted() == [200, 409]
    expect ann.get("{design}/files/first.txt").body == if statuses[0] == 200 { "0#" } else { "1#" }
  })
}

test "a cloth doesn't start if the version in its address is out of date" with scenarios {
  with_sample((ann, workshop, design) => {
    seen = ann.get(design).text_at("version")
    save(ann, design, "spare.txt", "1#")
    expect ann.post("{workshop}/cloths?if_version={seen}", new_cloth(ann, design)).status() == 409
  })
}

test "whatever acts on a design's files does so just for the version that it's given"
    with scenarios {
  with_sample((ann, workshop, design) => {
    (method, path, body) = each(
      ("PUT", "{workshop}/dyes", "a + b = c"),
      ("PUT", "{design}/files/first.txt", "1#"),
      ("DELETE", "{design}/files/first.txt", ""),
      ("DELETE", copy design, ""),
      ("POST", "{workshop}/cloths", new_cloth(ann, design)),
    )
    is_table = path.ends_with("/dyes")
    earlier = if is_table {
      originals.digest_of(sample.dyes)
    } else {
      ann.get(design).text_at("version")
    }

    dyes = upload(ann, workshop, "dyes.txt", "# New\n{sample.dyes}").text_at("version")
    before = ann.get(design)
    for version in [earlier, ""] {
      expect ann.call(method, "{path}?if_version={version}", body).text_at("error") == "changed"
    }

    expect ann.get(design).body == before.body
    expect ann.get("{workshop}/cloths").int_at("items.size") == 0
    current = if is_table { dyes } else { before.text_at("version") }
    expect ann.call(method, "{path}?if_version={current}", body).status() is 200 | 201 | 204
  })
}

// Expects a 400 whose message names what wasn't taken.
fn expect_not_taken(reply: Reply, what: Str) {
  expect reply.status() == 400 and reply.text_at("error") == "bad_request"
  expect reply.text_at("message").contains(what)
}

test "a version that's misspelled, or sent as If-Match, is refused" with scenarios {
  with_flower((ann, workshop, design) => {
    (heart, tips) = ("{design}/files/heart.txt", sample.flower()["tips.txt"])
    before = ann.get(design)
    version = before.text_at("version")
    expect_not_taken(ann.put("{heart}?if-version=stale", tips, :text), "if-version")
    expect_not_taken(ann.put("{heart}?ifVersion=stale", tips, :text), "ifVersion")
    expect_not_taken(ann.with_header("If-Match", `"stale"`).put(heart, tips, :text), "If-Match")
    expect_not_taken(ann.put("{heart}?if_version={version}&force=1", tips, :text), "force")
    expect_not_taken(ann.put("{workshop}/dyes?version=stale", olive_table(), :text), "version")

    wanted = new_cloth(ann, design)
    expect_not_taken(ann.post("{workshop}/cloths?ifVersion=stale", wanted), "ifVersion")
    expect ann.get("{workshop}/cloths").int_at("items.size") == 0
    expect ann.get(design).body == before.body

    expect steps_or_error(ann.put("{heart}?if_version=stale", tips, :text)) == "409 changed"
    expect ann.put("{heart}?if_version={version}", tips, :text).status() == 200
    expect ann.get("{workshop}/designs?x=1").status() == 200
  })
}

test "a version that's sent in a body, or to delete a cloth, is refused" with scenarios {
  with_flower((ann, workshop, design) => {
    cloth = add_cloth(ann, design)
    expect finish(ann, cloth, "not json").status() == 200
    save(ann, workshop, "dyes.txt", olive_table())
    stale = `{"if_version": "stale"}`
    expect_not_taken(ann.post("{cloth}/dyes", stale), "body")
    for path in [cloth, design, "{design}/files/heart.txt"] {
      expect_not_taken(ann.call("DELETE", path, stale), "body")
    }

    expect_not_taken(ann.delete("{cloth}?if_version=stale"), "if_version")
    expect tally(ann, cloth) == "right 35/0/0" and ann.get(design).int_at("files.size") == 6

    expect ann.post("{cloth}/dyes", `{}`).status() == 200 and tally(ann, cloth) == "wrong 15/20/0"
    expect ann.delete(design).status() == 204
  })
}

test "a read or a preview still ignores what it doesn't take, and a stranger still gets 401"
    with scenarios {
  with_sample((ann, workshop, design) => {
    matching = ann.with_header("if-match", `"stale"`)
    expect matching.call("GET", "{design}?x=1", "a body").body == ann.get(design).body
    expect preview(matching, design, "first.txt?if_version=stale&x=1", "1#").status() == 200
    expect matching.post("/workshops?x=1", named("Solo")).status() == 201
    expect anonymous().call("DELETE", "{design}?x=1", "a body").status() == 401
    expect ann.delete("{workshop}/dyes?x=1").status() == 405
  })
}

// Creates one workshop, for the tests below, which find each route by themselves.
fn set_up_customer(name: Str) -> Customer {
  owner = sign_up(name)
  workshop = found_workshop(owner)
  (designer, _) = hire(owner, workshop, "{name}designer", "designer")
  (artisan, _) = hire(owner, workshop, "{name}artisan", "artisan")
  (spare, spare_path) = hire(owner, workshop, "{name}spare", "owner")
  design = add_sample(designer, workshop)
  in_progress = add_cloth(artisan, design, accept_flaws: true)
  for step in 1..=2 { expect record(artisan, in_progress, step).status() == 200 }
  expect take_back(artisan, in_progress, 2).status() == 200
  for is_kept in [true, false] {
    cloth = add_cloth(artisan, design)
    if is_kept { expect record(artisan, cloth, 1).status() == 200 }
    expect finish(artisan, cloth, if is_kept { abandon } else { "" }).status() == 200
    if not is_kept { expect designer.delete(cloth).status() == 204 }
  }

  trial = add_cloth(artisan, design, accept_flaws: true)
  expect finish(artisan, trial).status() == 200
  save(designer, design, "spare.txt", "1#")
  expect designer.delete("{design}/files/spare.txt").status() == 204
  expect preview(designer, design, "second.txt", sample.leaky_second).status() == 200
  dyes = "{workshop}/dyes?if_version={originals.digest_of(sample.dyes)}"
  expect designer.put(dyes, "# {name}'s dyes\n{sample.dyes}", :text).status() == 200

  // With an if_version here, the access test stops finding one that works for the uploads. So
  // "only a designer or an owner updates a trial" tries that.
  expect update_dyes(designer, trial).status() == 200
  Customer {
    people: [owner, designer, artisan],
    refused: [
      (designer, "PUT /workshops/:workshop/people/:id"),
      (artisan, "PUT /workshops/:workshop/*"),
      (artisan, "DELETE /workshops/:workshop/cloths/:id"),
      (artisan, "POST /workshops/:workshop/cloths/:id/dyes"),
      (artisan, "POST DELETE /workshops/:workshop/designs/*"),
    ],
    leavers: [(spare, owner.new_request("DELETE", spare_path, ""))],
  }
}

test "each route keeps workshops apart" with scenarios {
  set_time_limit(5m)

  // Someone may work in several workshops, by giving each owner their account's id.
  access_test.run(with_server, set_up_customer, [
    :shared_input("PUT /workshops/:workshop/people/:id", "id"),
  ])
}

// A request that works, and the route that takes it.
data Write { route: Text, path: Text, body: Text = "" }

// One of each write under a workshop, in an order in which they all work.
fn every_write(owner: TestClient, workshop: Str, design: Str) -> List<Write> {
  (_, person) = hire(owner, workshop, "adi", "artisan")
  cloth = add_cloth(owner, design)
  [
    Write { route: "PUT /people/:id", path: person, body: `{"role":"designer"}` },
    Write { route: "DELETE /people/:id", path: person },
    Write { route: "POST /designs", path: "{workshop}/designs", body: named("Parang") },
    Write { route: "POST /cloths", path: "{workshop}/cloths", body: new_cloth(owner, design) },
    Write { route: "PUT /dyes", path: "{workshop}/dyes", body: useless_table },
    Write { route: "POST /cloths/:id/steps/:n/done", path: "{cloth}/steps/1/done" },
    Write { route: "DELETE /cloths/:id/steps/:n/done", path: "{cloth}/steps/1/done" },
    Write { route: "POST /cloths/:id/finish", path: "{cloth}/finish" },
    Write { route: "POST /cloths/:id/dyes", path: "{cloth}/dyes" },
    Write { route: "DELETE /cloths/:id", path: cloth },
    Write { route: "PUT /designs/:id/files/:name", path: "{design}/files/first.txt", body: "1#" },
    Write { route: "DELETE /designs/:id/files/:name", path: "{design}/files/first.txt" },
    Write { route: "DELETE /designs/:id", path: design },
  ]
}

fn Write.method(self) -> Str { @route.cut(' ').0 }

fn stored_work() -> List<scenarios.StoredRow> {
  tables = ["workshops", "people", "designs", "cloths", "originals"]
  tables.flat_map(name => scenarios.stored_rows(name))
}

// This fails until a new write is added to `every_write`.
test "no write goes ahead with a parameter, an If-Match or a body that it ignores" with scenarios {
  with_sample((ann, workshop, design) => {
    writes = every_write(ann, workshop, design)
    routes = scenarios.served_routes().filter_map(((method, pattern)) => {
      rest = try pattern.strip_prefix("/workshops/:workshop")
      if method == "GET" or rest.contains("/preview/") { none } else { "{method} {rest}" }
    })

    expect writes.map(write => write.route).sorted() == routes.sorted()

    for write in writes {
      (method, path, body, before) = (write.method(), write.path, write.body, stored_work())
      for name in ["if-version", "IF_VERSION", "if_version%20", "if_version[]", "from", "%ff", ""] {
        for query in ["{name}=stale", "{name}=", "&{name}=stale&", "if_version=stale&{name}=1"] {
          expect ann.call(method, "{path}?{query}", body).status() == 400
        }
      }

      // The space arrives as an empty value, which a scene's client wouldn't send.
      for tag in [`"stale"`, "*", " "] {
        expect_not_taken(ann.with_header("if-match", tag).call(method, path, body), "If-Match")
      }

      // A route either obeys a version or refuses it, however its name is escaped.
      obeys = write.route is "PUT /dyes" | "POST /cloths" | "POST /cloths/:id/dyes"
        or write.route.contains("/designs/:id")
      for query in ["if_version=stale", "if%5fversion=stale", "if_version", "&if_version=a;b=c"] {
        expect steps_or_error(ann.call(method, "{path}?{query}", body))
          == if obeys { "409 changed" } else { "400 bad_request" }
      }

      takes_no_body = method == "DELETE" or write.route == "POST /cloths/:id/dyes"
      if takes_no_body {
        for other in [`{"if_version":"stale"}`, "if_version=stale", "null", "[]", " ", `{}{}`] {
          expect_not_taken(ann.call(method, path, other), "body")
        }
      }

      expect stored_work() == before
      expect ann.call(method, "{path}?", if takes_no_body { `{}` } else { body }).status() is 200
        | 201 | 204
      expect stored_work() != before
    }
  })
}

// This sends thousands of generated requests, and fails if one breaks a rule in state.stet, causes
// a panic or gets a 500.
test "no sequence of requests breaks a rule" (seed: request_search.Seed) with scenarios {
  request_search.run(with_server, seed, set_up_customer)
}
