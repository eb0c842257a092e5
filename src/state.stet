// The stored data, and the rules that every change to it has to pass.
import server/private_rows { Private }
import server/saved_state { Tx }
import server/store

pub const max_workshops_founded = 20

// The name of a workshop, a design or a cloth.
pub type Title = Text
  where it.size <= 200 and not it.is_blank(), "must be 1 to 200 bytes, and not blank"

pub data Workshop { name: Title, founder: Text }
pub data WorkshopIndexes { founder: store.Index<Text> }

pub WorkshopIndexes is store.Indexes<Text, Private<Workshop>> {
  fn add_keys(edit self, _id: Text, stored: Private<Workshop>) {
    @founder.add(stored.read_for_index(@founder).founder)
  }
}

// A `Private` row's owner is its workshop.
pub type State {
  pub workshops: store.Table<Text, Private<Workshop>, store.InMemory, WorkshopIndexes> =
    store.Table(),
}

pub State is store.Tables

pub const database = saved_state.Database<State>.new()

pub State is saved_state.Stored {
  keeps_members = true

  fn rules(before: State, after: State, edit tx: Tx) {
    // A new table won't compile until it's listed here.
    State { workshops } = after

    true_owner =
      workshops.all_changes(before.workshops, (id, _, row) => row is none or row?.owner == id)
    tx.guard_rule("a row belongs to the workshop in its key", true_owner)

    tx.guard_rule(
      "a member founds at most 20 workshops",
      workshops.count_by(it => it.founder, tx.user_id) <= max_workshops_founded,
      message: "You have founded too many workshops.",
    )
  }
}
