// Founding a workshop, who works in it, and its lists.
import tasks
import server/scenarios { Reply, anonymous, kill, start }
import ./helpers {
  add_cloth, add_design, found_workshop, founder_path, hire, named, set_role, sign_up,
  steps_or_error, with_flower, with_server,
}

test "a workshop is founded once for each idempotency key, even across a crash" with scenarios {
  with_server(() => {
    ann = sign_up("ann").with_header("idempotency-key", "k")
    first = found_workshop(ann)
    kill()
    start([])
    expect found_workshop(ann) == first
  })
}

test "an idempotency key is one account's, for one request that was taken, and lasts a day"
    with scenarios {
  with_server(() => {
    (ann, bo) = (
      sign_up("ann").with_header("idempotency-key", "k"),
      sign_up("bo").with_header("idempotency-key", "k"),
    )
    expect ann.post("/workshops/none/designs", named("Parang")).status() == 404
    first = found_workshop(ann)
    expect steps_or_error(ann.post("/workshops", named("Another"))) == "409 key_reused"
    expect found_workshop(bo) != first

    scenarios.move_clock(23h)
    expect found_workshop(ann) == first
    scenarios.move_clock(2h)
    expect found_workshop(ann) != first
  })
}

test "a workshop needs a name, and a founder who is signed in" with scenarios {
  with_server(() => {
    expect sign_up("ann").post("/workshops", named(" ")).status() == 400
    expect anonymous().post("/workshops", named("Solo")).status() == 401
  })
}

test "an owner adds people and removes them, and anyone may leave" with scenarios {
  with_server(() => {
    ann = sign_up("ann")
    workshop = found_workshop(ann)
    (dewi, dewi_path) = hire(ann, workshop, "dewi", "designer")
    (adi, adi_path) = hire(ann, workshop, "adi", "artisan")
    expect adi.get("/workshops").text_at("items.0.role") == "artisan"
    expect set_role(ann, "{workshop}/people/nobody", "artisan") == 404
    expect set_role(dewi, dewi_path, "owner") == 403
    expect dewi.delete(adi_path).status() == 403

    first_page = adi.get("{workshop}/people?limit=2")
    expect first_page.int_at("items.size") == 2
    expect adi.get("{workshop}/people?from={first_page.text_at("next")}").int_at("items.size") == 1

    expect ann.delete(dewi_path).status() == 204 and adi.delete(adi_path).status() == 204
    expect dewi.get("{workshop}/people").status() == 404
    expect adi.get("/workshops").int_at("items.size") == 0
  })
}

test "when both owners step down at once, one stays" with scenarios {
  with_server(() => {
    ann = sign_up("ann")
    workshop = found_workshop(ann)
    owners = [(copy ann, founder_path(ann, workshop)), hire(ann, workshop, "bo", "owner")]
    statuses = simulate(
      only: [],
      () => tasks.map(owners, ((owner, path)) => set_role(owner, path, "artisan")),
    )
    expect statuses.has(200) and statuses.has(409)
  })
}

// The items of a list's reply, each as its JSON.
fn items_of(page: Reply) -> List<Text> {
  List.filled_by(page.int_at("items.size"), at => page.json_at("items.{at}"))
}

test "a workshop's designs and cloths are listed in pages of 1 to 200, without their files"
    with scenarios {
  with_flower((ann, workshop, design) => {
    for _ in 0..2 { _ = add_design(ann, workshop, Map()) }
    for _ in 0..3 { _ = add_cloth(ann, design) }
    for list in ["{workshop}/designs", "{workshop}/cloths"] {
      first = ann.get("{list}?limit=2")
      second = ann.get("{list}?limit=2&from={first.text_at("next")}")
      expect items_of(first).size == 2 and items_of(second).size == 1
      expect not second.body.contains(`"next"`)

      whole = items_of(ann.get(list))
      expect items_of(first) + items_of(second) == whole
      expect not whole.any(item => item.contains(`"files"`))
      expect [0, 200, 201].map(limit => ann.get("{list}?limit={limit}").status()) == [400, 200, 400]
    }
  })
}
