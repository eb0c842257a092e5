// The stored data. rules.stet has the rules that every change to it has to pass.
import json { Json }
import server/private_rows { Private }
import server/saved_state
import server/store { InMemory, Table }
import ./roles { Action, Role, may }
import ./rules { holds_file }

// The name of a workshop, a design or a cloth.
pub type Title = Text
  where it.size <= 200 and not it.is_blank(), "must be 1 to 200 bytes, and not blank"

// The SHA-256 of a file, in hex.
pub type Digest = Text
pub data Original { text: Text }

pub data Workshop { name: Title, founder: Text, dyes: Digest }
pub data WorkshopIndexes { founder: store.Index<Text>, holds: store.Index<Key> }

pub WorkshopIndexes is store.Indexes<Text, Private<Workshop>> {
  fn add_keys(edit self, id: Text, stored: Private<Workshop>) {
    @founder.add(stored.read_for_index(@founder).founder)
    @holds.add((id, stored.read_for_index(@holds).dyes))
  }
}

// A workshop's id, and then a row's own.
pub type Key = (Text, Text)

pub data PeopleIndexes { member: store.Index<Text> }

pub PeopleIndexes is store.Indexes<Key, Role> {
  fn add_keys(edit self, key: Key, _role: Role) { @member.add(key.1) }
}

// The digest of each file in a set, by its name.
pub type Manifest = Map<Text, Digest>

// `files` doesn't have the dye table, which is the workshop's.
pub data Design { name: Title, files: Manifest }
pub data DesignIndexes { holds: store.Index<Key> }

pub DesignIndexes is store.Indexes<Key, Private<Design>> {
  fn add_keys(edit self, key: Key, stored: Private<Design>) {
    for _, digest in stored.read_for_index(@holds).files { @holds.add((key.0, digest)) }
  }
}

// Which account recorded a step, and when.
pub data Done is Json { by: Text, at: Moment }

// `files` includes the dye table. `version` is the one that its design had when it started, or that
// of its own files once it has taken another table. `done` has step 1 first, and no gaps, so a
// step's number isn't stored.
pub data Cloth {
  name: Title,
  design: Text,
  version: Text,
  files: Manifest,
  started_at: Moment,
  finished_at: Moment? = none,
  done: List<Done> = [],
}

pub data ClothIndexes { holds: store.Index<Key> }

pub ClothIndexes is store.Indexes<Key, Private<Cloth>> {
  fn add_keys(edit self, key: Key, stored: Private<Cloth>) {
    claim every held: Key {
      @holds.has(held)
        == ((old @holds).has(held) or (held.0 == key.0 and holds_file(stored, held.1)))
    }

    for _, digest in stored.read_for_index(@holds).files { @holds.add((key.0, digest)) }
  }
}

// A `Private` row's owner is its workshop.
pub type State {
  pub workshops: Table<Text, Private<Workshop>, InMemory, WorkshopIndexes> = Table(),
  pub people: Table<Key, Role, InMemory, PeopleIndexes> = Table(),
  pub designs: Table<Key, Private<Design>, InMemory, DesignIndexes> = Table(),
  pub cloths: Table<Key, Private<Cloth>, InMemory, ClothIndexes> = Table(),
  pub originals: Table<Key, Private<Original>> = Table(),  // by digest
}

pub State is store.Tables

pub const database = saved_state.Database<State>.new()

pub State is saved_state.Stored {
  keeps_members = true

  fn rules(before: State, after: State, edit tx: saved_state.Tx) {
    // These are proved for every route, as well as guarded.
    follows_roles = tx.keeps_rule(
      "people change only what their role allows",
      rules.follows_roles(before, after, tx),
    )
    proved require follows_roles

    starts_from_design = tx.keeps_rule(
      "a cloth starts with its design's files, and its workshop's dye table",
      rules.starts_from_design(before, after),
    )
    proved require starts_from_design

    removes_only_finished = tx.keeps_rule(
      "a cloth stays until it's finished",
      rules.removes_only_finished_cloths(before, after),
    )
    proved require removes_only_finished

    changes_files_only_by_update = tx.keeps_rule(
      "a cloth's files change only when it's finished and takes its workshop's dye table",
      rules.changes_cloth_files_only_by_update(before, after),
    )
    proved require changes_files_only_by_update

    keeps_records_in_order = tx.keeps_rule(
      "a cloth's steps are recorded and taken back in order, until it's finished",
      rules.keeps_records_in_order(before, after, tx),
    )
    proved require keeps_records_in_order

    // This one is only proved, since the guards on originals cover it as the server runs. Only a
    // test that breaks a rule on purpose skips the proof.
    if not tx.skips_proof {
      proved require rules.spares_originals_of_cloths(before, after)
    }

    rules.guard(before, after, edit tx)
  }
}

pub fn State.role(self, member: Str, workshop: Str) -> Role? { @people.get((workshop, member)) }

pub fn State.allows(self, member: Str, workshop: Str, action: Action) -> Bool {
  @role(member, workshop) is some(role) and may(role, action)
}

// Whether anything still needs this original.
pub fn State.is_held(self, original: Key) -> Bool {
  claim every id: Text {
    if @cloths.row((original.0, id)) is some(stored) and holds_file(stored, original.1) { result }
  }

  @workshops.count_by(it => it.holds, original) > 0
    or @designs.count_by(it => it.holds, original) > 0
    or @cloths.count_by(it => it.holds, original) > 0
}
