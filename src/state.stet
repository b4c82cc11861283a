// The stored data, and the rules that every change to it has to keep.
import server/saved_state { Tx }
import server/store
import ./fleet { Region }

pub type State { pub regions: store.Table<Text, Region> = store.Table() }
pub State is store.Tables

pub const database = saved_state.Database<State>.new()

pub State is saved_state.Stored {
  keeps_members = true

  fn rules(before: State, after: State, edit tx: Tx) {
    // A new table won't compile until it's listed here.
    State { regions } = after

    tx.guard_rule(
      "there are at most 1,000 regions",
      regions.size() <= max(1_000, before.regions.size()),
      message: "There are too many regions.",
    )
  }
}
