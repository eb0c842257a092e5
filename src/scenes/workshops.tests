// Founding a workshop, and who works in it.
import tasks
import server/scenarios { anonymous, kill, start }
import ./helpers { found_workshop, founder_path, hire, named, set_role, sign_up, with_server }

test "a workshop is founded once for each idempotency key, even across a crash" with scenarios {
  with_server(() => {
    ann = sign_up("ann").with_header("idempotency-key", "k")
    first = found_workshop(ann)
    kill()
    start([])
    expect found_workshop(ann) == first
  })
}

test "a workshop needs a name, and a founder who is signed in" with scenarios {
  with_server(() => {
    expect sign_up("ann").post("/workshops", named(" ")).status() == 400
    expect anonymous().post("/workshops", named("Solo")).status() == 401
  })
}

test "an owner adds people and removes them, and anyone may leave" with scenarios {
  with_server(() => {
    ann = sign_up("ann")
    workshop = found_workshop(ann)
    (dewi, dewi_path) = hire(ann, workshop, "dewi", "designer")
    (adi, adi_path) = hire(ann, workshop, "adi", "artisan")
    expect adi.get("/workshops").text_at("items.0.role") == "artisan"
    expect set_role(ann, "{workshop}/people/nobody", "artisan") == 404
    expect set_role(dewi, dewi_path, "owner") == 403
    expect dewi.delete(adi_path).status() == 403

    first_page = adi.get("{workshop}/people?limit=2")
    expect first_page.int_at("items.size") == 2
    expect adi.get("{workshop}/people?from={first_page.text_at("next")}").int_at("items.size") == 1

    expect ann.delete(dewi_path).status() == 204 and adi.delete(adi_path).status() == 204
    expect dewi.get("{workshop}/people").status() == 404
    expect adi.get("/workshops").int_at("items.size") == 0
  })
}

test "when both owners step down at once, one stays" with scenarios {
  with_server(() => {
    ann = sign_up("ann")
    workshop = found_workshop(ann)
    owners = [(copy ann, founder_path(ann, workshop)), hire(ann, workshop, "bo", "owner")]
    statuses = simulate(
      only: [],
      () => tasks.map(owners, ((owner, path)) => set_role(owner, path, "artisan")),
    )
    expect statuses.has(200) and statuses.has(409)
  })
}
