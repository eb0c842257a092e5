// These tests find each of the server's routes by themselves, so they cover a new one too. The
// server's other tests are in scenes/, with a file for each subject.
import server/access_test { Customer }
import server/request_search
import server/scenarios
import ./originals
import ./sample
import ./scenes/helpers {
  abandon, add_cloth, add_sample, finish, found_workshop, hire, preview, record, save, sign_up,
  take_back, update_dyes, with_server,
}

// Creates one workshop, and sends the requests that the tests below can't make up.
fn set_up_customer(name: Str) -> Customer {
  owner = sign_up(name)
  workshop = found_workshop(owner)
  (designer, _) = hire(owner, workshop, "{name}designer", "designer")
  (artisan, _) = hire(owner, workshop, "{name}artisan", "artisan")
  (spare, spare_path) = hire(owner, workshop, "{name}spare", "owner")
  design = add_sample(designer, workshop)
  in_progress = add_cloth(artisan, design, accept_flaws: true)
  for step in 1..=2 { expect record(artisan, in_progress, step).status() == 200 }
  expect take_back(artisan, in_progress, 2).status() == 200
  for is_kept in [true, false] {
    cloth = add_cloth(artisan, design)
    if is_kept { expect record(artisan, cloth, 1).status() == 200 }
    expect finish(artisan, cloth, if is_kept { abandon } else { "" }).status() == 200
    if not is_kept { expect designer.delete(cloth).status() == 204 }
  }

  trial = add_cloth(artisan, design, accept_flaws: true)
  expect finish(artisan, trial).status() == 200
  save(designer, design, "spare.txt", "1#")
  expect designer.delete("{design}/files/spare.txt").status() == 204
  expect preview(designer, design, "second.txt", sample.leaky_second).status() == 200
  dyes = "{workshop}/dyes?if_version={originals.digest_of(sample.dyes)}"
  expect designer.put(dyes, "# {name}'s dyes\n{sample.dyes}", :text).status() == 200

  // With an if_version here, the access test stops finding one that works for the uploads. So
  // scenes/cloth_tables.tests tries that.
  expect update_dyes(designer, trial).status() == 200
  Customer {
    people: [owner, designer, artisan],
    refused: [
      (designer, "PUT /workshops/:workshop/people/:id"),
      (artisan, "PUT /workshops/:workshop/*"),
      (artisan, "DELETE /workshops/:workshop/cloths/:id"),
      (artisan, "POST /workshops/:workshop/cloths/:id/dyes"),
      (artisan, "POST DELETE /workshops/:workshop/designs/*"),
    ],
    leavers: [(spare, owner.new_request("DELETE", spare_path, ""))],
  }
}

test "each route keeps workshops apart" with scenarios {
  set_time_limit(5m)

  // Someone may work in several workshops, by giving each owner their account's id.
  access_test.run(with_server, set_up_customer, [
    :shared_input("PUT /workshops/:workshop/people/:id", "id"),
  ])
}

// This sends thousands of generated requests, and fails if one breaks a rule in state.stet, causes
// a panic or gets a 500.
test "no sequence of requests breaks a rule" (seed: request_search.Seed) with scenarios {
  request_search.run(with_server, seed, set_up_customer)
}
