// The rules on each change to the data, whichever route made it. `State.rules` applies them.
// - The first five are proved of every route, and also run after each change.
// - `spares_originals_of_cloths` is only proved, and never runs.
// - Those under `guard` run after each change, and aren't proved.
//
// If a rule that runs is broken, nothing is saved. Those with a message are ones that a request may
// break, and it then gets 409.
//
// `all_changes` passes each changed row as it `was` and as it is `now`. A new row was none, and a
// removed one is now none.
import server/private_rows { Private }
import server/saved_state { Tx }
import ./baths
import ./file_names
import ./manifest
import ./originals { digest_of }
import ./roles
import ./state { Cloth, Digest, Done, Key, State }

fn contents<T: Copy + Owned>(stored: Private<T>) -> T {
  stored.read(private_rows.read_as(stored.owner)) else panic("an owner can read its own row")
}

// The caller's role, as it was before the change, allows each thing that changed.
pub fn follows_roles(before: State, after: State, tx: Tx) -> Bool {
  after.workshops.all_changes(
    before.workshops,
    (id, _, _) => may_or_founds(before, tx, id, :design),
  )
    and after.designs.all_changes(
      before.designs,
      ((id, _), _, _) => may_or_founds(before, tx, id, :design),
    )
    and after.originals.all_changes(
      before.originals,
      ((id, _), _, _) => may_or_founds(before, tx, id, :design),
    )
    and after.cloths.all_changes(before.cloths, ((id, _), was, now) => {
      may_or_founds(before, tx, id, action_on_cloth(was, now))
    })
    and after.people.all_changes(before.people, ((workshop, member), _, role) => {
      is_leaving = member == tx.user_id and role is none
      is_leaving or may_or_founds(before, tx, workshop, :manage_people)
    })
}

// The caller's role allows the action, or else they're founding the workshop and have no role yet.
fn may_or_founds(before: State, tx: Tx, workshop: Str, action: roles.Action) -> Bool {
  before.allows(tx.user_id, workshop, action) or not before.workshops.has(workshop)
}

// An artisan starts a cloth and works on it. It takes a designer to change its files or remove it.
fn action_on_cloth(was: Private<Cloth>?, now: Private<Cloth>?) -> roles.Action {
  match (was, now) {
    (_, none) => :design
    (none, some(_)) => :make_cloth
    (some(earlier), some(later)) => if contents(later).files == contents(earlier).files {
      :make_cloth
    } else {
      :design
    }
  }
}

// A new cloth has its design's chart and bath order, its workshop's dye table, and no other file
// that isn't its design's. Which layers it needs takes too long to work out here, so `cloths.add`
// claims that.
pub fn starts_from_design(before: State, after: State) -> Bool {
  after.cloths.all_changes(before.cloths, ((id, _), was, now) => match (was, now) {
    (none, some(added)) => has_files_of_design(before, id, contents(added))
    else => true  // It isn't new.
  })
}

fn has_files_of_design(state: State, workshop: Str, cloth: Cloth) -> Bool {
  details = state.workshops.get(workshop) else return false
  stored = state.designs.get((workshop, cloth.design)) else return false
  design = contents(stored)
  cloth.files.has(file_names.chart)
    and cloth.files.has(file_names.baths)
    and cloth.files.get(file_names.dyes) == contents(details).dyes
    and cloth.files.all(
      (name, digest) => name == file_names.dyes or design.files.get(name) == digest
    )
}

// A cloth in progress is never removed.
pub fn removes_only_finished_cloths(before: State, after: State) -> Bool {
  after.cloths.all_changes(before.cloths, (_, was, now) => match (was, now) {
    (some(removed), none) => contents(removed).finished_at is not none
    else => true  // It isn't removed.
  })
}

// A cloth's list of files and its version stay as they are, unless it's finished and takes its
// workshop's dye table.
pub fn changes_cloth_files_only_by_update(before: State, after: State) -> Bool {
  after.cloths.all_changes(before.cloths, ((id, _), was, now) => match (was, now) {
    (some(earlier), some(later)) =>
      is_kept_or_updated(before, id, contents(earlier), contents(later))
    else => true  // It's new or removed, which the two rules above are for.
  })
}

fn is_kept_or_updated(state: State, workshop: Str, take earlier: Cloth, later: Cloth) -> Bool {
  if later.files == earlier.files { return later.version == earlier.version }

  // An update changes the table and the version, and nothing else.
  details = state.workshops.get(workshop) else return false
  var files = copy earlier.files
  files[file_names.dyes] = contents(details).dyes
  earlier.finished_at is not none
    and later == Cloth { ..earlier, files, version: manifest.version(later.files) }
}

// A cloth starts with no step recorded. Its record then changes by one step at a time, at its end,
// until the cloth is finished.
pub fn keeps_records_in_order(before: State, after: State, tx: Tx) -> Bool {
  after.cloths.all_changes(before.cloths, ((id, _), was, now) => match (was, now) {
    (_, none) => true  // A removed cloth's record goes with it.
    (none, some(added)) => contents(added).done.is_empty()
    (some(earlier), some(later)) =>
      is_next_record(before, after, tx, id, contents(earlier), contents(later))
  })
}

fn is_next_record(
  before: State,
  after: State,
  tx: Tx,
  workshop: Str,
  earlier: Cloth,
  later: Cloth,
) -> Bool {
  if earlier.finished_at is not none {
    // A finished cloth stays finished, with the record that it had.
    later.finished_at == earlier.finished_at and later.done == earlier.done
  } else if later.done.size > earlier.done.size {
    // The next step of its bath order is recorded, in the caller's name and at this time.
    later.done == earlier.done + [Done { by: tx.user_id, at: tx.now }]
      and has_step(after, workshop, later, later.done.size)
  } else if later.done.size < earlier.done.size {
    // The last step is taken back, by whoever recorded it or by a designer.
    last = earlier.done[later.done.size]
    earlier.done == later.done + [last]
      and (last.by == tx.user_id or may_or_founds(before, tx, workshop, :design))
  } else {
    later.done == earlier.done
  }
}

fn has_step(state: State, workshop: Str, cloth: Cloth, step: Int) -> Bool {
  claim result
    == (cloth.files.get("baths.txt") is some(listed)
      and state.originals.row((workshop, listed)) is some(stored)
      and baths.parse(contents(stored).text, :stored) returns found
      and step <= found.steps.size)

  digest = cloth.files.get(file_names.baths) else return false
  file = contents(state.originals.get((workshop, digest)) else return false)
  order = baths.parse(file.text, :stored) catch _ { return false }
  step <= order.steps.size
}

// No stored file is edited or removed while a cloth holds it. This is about the files' texts, where
// the rules above are about which files a cloth lists.
pub spec fn spares_originals_of_cloths(before: State, after: State) -> Bool {
  every cloth: Key, digest: Digest {
    if after.cloths.row(cloth) is some(stored)
        and holds_file(stored, digest)
        and before.originals.row((cloth.0, digest)) is some(file) {
      after.originals.row((cloth.0, digest)) == file
    }
  }
}

pub spec fn holds_file(stored: Private<Cloth>, digest: Digest) -> Bool {
  any _, held in contents(stored).files { held == digest }
}

pub fn guard(before: State, after: State, edit tx: Tx) {
  // A new table won't compile until it's listed here.
  State { workshops, people: _, designs, cloths, originals } = after

  guard_quotas(before, after, edit tx)
  guard_originals(before, after, edit tx)

  true_owners = workshops.all_changes(before.workshops, (id, _, row) => belongs_to(id, row))
    and designs.all_changes(before.designs, ((id, _), _, row) => belongs_to(id, row))
    and cloths.all_changes(before.cloths, ((id, _), _, row) => belongs_to(id, row))
    and originals.all_changes(before.originals, ((id, _), _, row) => belongs_to(id, row))
  tx.guard_rule("a row belongs to the workshop in its key", true_owners)

  has_owner = after.people.all_changes(before.people, ((workshop, _), _, _) => {
    after.people.all().under(workshop).values().has(:owner)
  })

  tx.guard_rule("a workshop has an owner", has_owner, message: "A workshop needs an owner.")
}

fn belongs_to<T>(workshop: Str, row: Private<T>?) -> Bool { row is none or row?.owner == workshop }

fn guard_originals(before: State, after: State, edit tx: Tx) {
  true_digests = after.originals.all_changes(before.originals, ((_, digest), _, row) => {
    if row is some(stored) { digest_of(contents(stored).text) == digest } else { true }
  })

  tx.guard_rule("a file is stored under its own hash", true_digests)

  // This can be broken from either side, by changing a file or a row that holds one.
  is_in_step = after.originals.all_changes(
    before.originals,
    (key, _, _) => is_kept_if_held(after, key),
  )
    and after.workshops.all_changes(before.workshops, (id, was, now) => {
      are_in_step(after, id, [was, now], workshop => [workshop.dyes])
    })
    and after.designs.all_changes(before.designs, ((id, _), was, now) => {
      are_in_step(after, id, [was, now], design => design.files.values())
    })
    and after.cloths.all_changes(before.cloths, ((id, _), was, now) => {
      are_in_step(after, id, [was, now], cloth => cloth.files.values())
    })

  tx.guard_rule("a file is kept for just as long as it's held", is_in_step)
}

fn are_in_step<T: Copy + Owned>(
  state: State,
  workshop: Str,
  rows: [Private<T>?],
  held_by: fn(T) -> List<Digest>,
) -> Bool {
  rows.all(row => {
    stored = row else return true
    held_by(contents(stored)).all(digest => is_kept_if_held(state, (workshop, digest)))
  })
}

fn is_kept_if_held(state: State, original: Key) -> Bool {
  state.originals.has(original) == state.is_held(original)
}

fn guard_quotas(before: State, after: State, edit tx: Tx) {
  tx.guard_rule(
    "a member founds at most 20 workshops",
    after.workshops.count_by(it => it.founder, tx.user_id) <= 20,
    message: "You may found 20 workshops.",
  )

  tx.guard_rule(
    "a workshop has at most 500 people",
    after.people.all_changes(before.people, ((id, _), _, _) => after.people.count_under(id) <= 500),
    message: "A workshop may have 500 people.",
  )

  tx.guard_rule(
    "a workshop has at most 1,000 designs",
    after.designs.all_changes(
      before.designs,
      ((id, _), _, _) => after.designs.count_under(id) <= 1_000,
    ),
    message: "A workshop may have 1,000 designs.",
  )

  tx.guard_rule(
    "a workshop has at most 10,000 cloths",
    after.cloths.all_changes(
      before.cloths,
      ((id, _), _, _) => after.cloths.count_under(id) <= 10_000,
    ),
    message: "A workshop may have 10,000 cloths.",
  )

  tx.guard_rule(
    "a workshop has at most 5,000 files",
    has_room_for_files(before, after),
    message: no_room_for_files,
  )
}

pub const no_room_for_files: Literal = "A workshop may keep 5,000 different files."

// A preview asks this too.
pub fn has_room_for_files(before: State, after: State) -> Bool {
  after.originals.all_changes(
    before.originals,
    ((id, _), _, _) => after.originals.count_under(id) <= 5_000,
  )
}
