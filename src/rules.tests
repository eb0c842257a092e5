// These tests break each rule on purpose. The routes never do, so nothing else would notice if a
// rule were weakened or removed.
import server/private_rows { Private }
import server/saved_state
import ./state { Design, Manifest, Original, Workshop }

// In workshop "w", Ann is the owner, Dewi a designer and Adi an artisan. Bo is an outsider.
fn sample_state() -> State {
  var state = State {}
  add_workshop(edit state, "w", "ann")
  state.people.put(("w", "dewi"), :designer)
  state.people.put(("w", "adi"), :artisan)
  _ = add_original(edit state, "w", "1#")
  state.designs.put(("w", "d"), Private("w", Design { name: "Kawung", files: design_files() }))
  put_cloth(edit state, "started", "2#")
  put_cloth(edit state, "finished", "2#", finished_at: Moment.epoch())
  state
}

fn add_workshop(edit state: State, id: Str, founder: Str) {
  dyes = add_original(edit state, id, "# dyes")
  state.workshops.put(id, Private(id, Workshop { name: "Solo", founder, dyes }))
  state.people.put((id, founder), :owner)
}

fn add_original(edit state: State, workshop: Str, text: Str) -> Text {
  state.originals.put((workshop, digest_of(text)), Private(workshop, Original { text }))
  digest_of(text)
}

fn add_design(edit state: State, id: Str, texts: [Text]) {
  var files = Map<Text, Digest>()
  for at, text in texts { files["{at}.txt"] = add_original(edit state, "w", text) }
  state.designs.put(("w", id), Private("w", Design { name: "Kawung", files }))
}

// The rules don't read a file, so one text does for all of those in the design "d".
fn design_files() -> Manifest {
  Map.of(["chart.txt", "baths.txt", "dots.txt"], name => (copy name, digest_of("1#")))
}

fn files_to_start() -> Manifest {
  var files = design_files()
  files["dyes.txt"] = digest_of("# dyes")
  files
}

fn cloth_with(files: Manifest) -> Cloth {
  Cloth { name: "Sarong", design: "d", version: "v", files, started_at: Moment.epoch() }
}

const fit_cloth = cloth_with(files_to_start())

fn start_cloth(edit state: State, id: Str, cloth: Cloth = fit_cloth) {
  state.cloths.put(("w", id), Private("w", cloth))
}

// Saves a cloth of one file, as if its design had changed since it started.
fn put_cloth(edit state: State, id: Str, text: Str, finished_at: Moment? = none) {
  files: Manifest = Map.of_pairs([("0.txt", add_original(edit state, "w", text))])
  state.cloths.put(("w", id), Private("w", Cloth { ..cloth_with(files), finished_at }))
}

// Gives "w" another dye table, and doesn't touch the originals.
fn point_at_dyes(edit state: State, text: Str) {
  state.workshops.put("w", Private("w", Workshop {
    name: "Solo",
    founder: "ann",
    dyes: digest_of(text),
  }))
}

fn is_allowed(user_id: Str, make_edit: fn(edit State)) -> Bool {
  is_allowed_in(sample_state(), user_id, make_edit)
}

fn is_allowed_in(before: State, user_id: Str, make_edit: fn(edit State)) -> Bool {
  var after = copy before, tx = saved_state.fake_tx(user_id, Moment.epoch())
  make_edit(edit after)
  saved_state.run_rules(before, after, edit tx)
  tx.broken_rule is none
}

fn who_may(make_edit: fn(edit State)) -> List<Str> {
  ["ann", "dewi", "adi", "bo", ""].filter(user_id => is_allowed(user_id, make_edit))
}

test "a row belongs to the workshop in its key" {
  workshop = Workshop { name: "Solo", founder: "ann", dyes: digest_of("# dyes") }
  expect not is_allowed("ann", state => state.workshops.put("w", Private("other", workshop)))
}

test "only an owner changes who works there, but anyone may leave" {
  expect who_may(state => state.people.put(("w", "bo"), :artisan)) == ["ann"]
  expect who_may(state => state.people.put(("w", "adi"), :owner)) == ["ann"]
  expect who_may(state => state.people.remove(("w", "adi"))) == ["ann", "adi"]
}

test "a workshop has an owner" {
  expect who_may(state => state.people.remove(("w", "ann"))).is_empty()
  expect who_may(state => state.people.put(("w", "ann"), :designer)).is_empty()
}

test "a member founds at most 20 workshops" {
  expect is_allowed("ann", state => for i in 1..20 { add_workshop(edit state, "{i}", "ann") })
  expect not is_allowed("ann", state => for i in 1..21 { add_workshop(edit state, "{i}", "ann") })
}

test "a workshop has at most 500 people" {
  expect is_allowed("ann", state => for i in 3..500 { state.people.put(("w", "{i}"), :artisan) })
  expect not is_allowed(
    "ann",
    state => for i in 3..501 { state.people.put(("w", "{i}"), :artisan) },
  )
}

test "a file is never edited" {
  edited = Private("w", Original { text: "# other dyes" })
  expect who_may(state => state.originals.put(("w", digest_of("# dyes")), edited)).is_empty()
}

test "a dye table's file is swapped with it, and only by a designer or an owner" {
  (adds, points, removes) = (each(true, false), each(true, false), each(true, false))
  allowed = who_may(state => {
    if adds { _ = add_original(edit state, "w", "# new") }
    if points { point_at_dyes(edit state, "# new") }
    if removes { state.originals.remove(("w", digest_of("# dyes"))) }
  })

  if adds and points and removes {
    expect allowed == ["ann", "dewi"]
  } else if adds or points or removes {
    expect allowed.is_empty()
  }
}

test "only a designer or an owner changes a design" {
  expect who_may(state => add_design(edit state, "e", [])) == ["ann", "dewi"]
}

test "a design's file is removed with it, and not before" {
  key = ("w", digest_of("1#"))
  expect not is_allowed("ann", state => state.originals.remove(key))
  expect not is_allowed("ann", state => state.designs.remove(("w", "d")))
  expect is_allowed("ann", state => {
    state.designs.remove(("w", "d"))
    state.originals.remove(key)
  })
}

test "a workshop has at most 1,000 designs and 5,000 files" {
  extra = each(0, 1)
  expect is_allowed("ann", state => for i in 1..1_000 + extra { add_design(edit state, "{i}", []) })
    == (extra == 0)
  texts = List.filled_by(4_997 + extra, i => "# {i}")
  expect is_allowed("ann", state => add_design(edit state, "e", texts)) == (extra == 0)
}

test "nobody can change a cloth's files, or remove it while it's in progress" {
  expect who_may(state => put_cloth(edit state, "started", "1#")).is_empty()
  expect who_may(state => state.originals.remove(("w", digest_of("2#")))).is_empty()
  expect who_may(state => state.cloths.remove(("w", "started"))).is_empty()
}

test "an artisan may start and finish a cloth, but not remove one" {
  expect who_may(state => start_cloth(edit state, "new")) == ["ann", "dewi", "adi"]
  expect who_may(state => put_cloth(edit state, "started", "2#", Moment.epoch()))
    == ["ann", "dewi", "adi"]
  expect who_may(state => state.cloths.remove(("w", "finished"))) == ["ann", "dewi"]
}

test "a cloth can't start with a file that isn't its design's, or with another dye table" {
  var files = files_to_start()
  files[each(files.keys() + ["other.txt"])] = digest_of("2#")
  expect who_may(state => start_cloth(edit state, "new", cloth_with(files))).is_empty()
}

test "a cloth can start without a layer, but not without any other file" {
  var files = files_to_start()
  name = each(files.keys())
  _ = files.swap_remove(name)
  expect is_allowed("adi", state => start_cloth(edit state, "new", cloth_with(files)))
    == (name == "dots.txt")
}

test "a cloth can't start without a design" {
  cloth = Cloth { ..fit_cloth, design: "none" }
  expect who_may(state => start_cloth(edit state, "new", cloth)).is_empty()
}

test "a workshop has at most 10,000 cloths" {
  expect is_allowed("adi", state => for i in 2..10_000 { start_cloth(edit state, "{i}") })
  expect not is_allowed("adi", state => for i in 2..10_001 { start_cloth(edit state, "{i}") })
}

// Saves a cloth of three steps, whose first ones were recorded by `people`.
fn put_record(edit state: State, people: [Str], finished_at: Moment? = none) {
  order = add_original(edit state, "w", "cloth red\ndye a\ndye b\ndye c")
  done = people.map(by => Done { by, at: Moment.epoch() })
  cloth = cloth_with(Map.of_pairs([("baths.txt", order)]))
  state.cloths.put(("w", "recorded"), Private("w", Cloth { ..cloth, done, finished_at }))
}

fn who_may_record(from: [Str], to: [Str], finished_at: Moment? = none) -> List<Str> {
  var before = sample_state()
  put_record(edit before, from, finished_at)
  ["ann", "dewi", "adi", "bo", ""].filter(user_id => {
    is_allowed_in(before, user_id, state => put_record(edit state, to, finished_at))
  })
}

test "a workshop's people record one step at a time, in their own name, up to the last" {
  expect who_may_record([], ["adi"]) == ["adi"]
  expect who_may_record(["adi", "adi"], ["adi", "adi", "dewi"]) == ["dewi"]
  expect who_may_record([], ["bo"]).is_empty()
  expect who_may_record([], ["adi", "adi"]).is_empty()
  expect who_may_record(["adi", "adi", "adi"], ["adi", "adi", "adi", "adi"]).is_empty()
}

test "only the last step is taken back, and by an artisan only if it's their own" {
  expect who_may_record(["dewi", "adi"], ["dewi"]) == ["ann", "dewi", "adi"]
  expect who_may_record(["adi", "sri"], ["adi"]) == ["ann", "dewi"]
  expect who_may_record(["bo"], []) == ["ann", "dewi"]
  expect who_may_record(["dewi", "adi"], ["adi"]).is_empty()
  expect who_may_record(["adi", "adi"], []).is_empty()
}

test "a recorded step is never rewritten" {
  expect who_may_record(["adi"], ["dewi"]).is_empty()
  expect who_may_record(["adi"], ["dewi", "dewi"]).is_empty()
}

test "a cloth starts with no step recorded" {
  cloth = Cloth { ..fit_cloth, done: [Done { by: "adi", at: Moment.epoch() }] }
  expect who_may(state => start_cloth(edit state, "new", cloth)).is_empty()
}

test "a finished cloth keeps its record, and stays finished" {
  expect who_may_record(["adi"], each(["adi", "adi"][..], [], ["ann"]), Moment.epoch()).is_empty()
  expect who_may(state => put_cloth(edit state, "finished", "2#")).is_empty()
}

const finished_cloth = Cloth { ..fit_cloth, finished_at: Moment.epoch() }

// A cloth with one file replaced, and the version that goes with that.
fn with_file(take cloth: Cloth, name: Str, text: Str) -> Cloth {
  cloth.files[name] = digest_of(text)
  Cloth { ..cloth, version: manifest.version(cloth.files) }
}

// The workshop's table has become "# new" since the cloth started. Another cloth holds the old one.
fn who_may_update(from: Cloth, to: Cloth) -> List<Str> {
  var before = sample_state()
  start_cloth(edit before, "other")
  start_cloth(edit before, "trial", from)
  _ = add_original(edit before, "w", "# new")
  point_at_dyes(edit before, "# new")
  ["ann", "dewi", "adi", "bo", ""].filter(user_id => {
    is_allowed_in(before, user_id, state => start_cloth(edit state, "trial", to))
  })
}

test "a designer or an owner may give a finished cloth the workshop's table, and no other" {
  expect who_may_update(finished_cloth, with_file(finished_cloth, "dyes.txt", "# new"))
    == ["ann", "dewi"]
  expect who_may_update(finished_cloth, with_file(finished_cloth, "dyes.txt", "2#")).is_empty()
}

test "a cloth in progress keeps its table, even in the change that finishes it" {
  updated = with_file(each(fit_cloth, finished_cloth), "dyes.txt", "# new")
  expect who_may_update(fit_cloth, updated).is_empty()
}

test "a finished cloth keeps its other files, whether or not it takes a new table" {
  var cloth = with_file(finished_cloth, "dyes.txt", each("# dyes", "# new"))
  name = each("chart.txt", "baths.txt", "dots.txt", "other.txt")
  expect who_may_update(finished_cloth, with_file(cloth, name, "# new")).is_empty()

  _ = cloth.files.swap_remove(each("dots.txt", "dyes.txt"))
  cloth.version = manifest.version(cloth.files)
  expect who_may_update(finished_cloth, cloth).is_empty()
}

test "a cloth's version changes just with its table, and nothing else does" {
  updated = with_file(finished_cloth, "dyes.txt", "# new")
  changed = each(
    Cloth { ..finished_cloth, version: "other" },
    Cloth { ..updated, version: finished_cloth.version },
    Cloth { ..updated, name: "Other" },
    Cloth { ..updated, started_at: Moment.epoch() + 1h },
  )
  expect who_may_update(finished_cloth, changed).is_empty()
}
