// The stored data, and the rules that every change to it follows.
import server/saved_state { Tx }
import server/store
import ./figure { Figure }
import ./tabletop { Tabletop }

pub const sculptor_role = 1

pub type State {
  pub figures: store.Table<Text, Figure> = store.Table(),
  pub tabletops: store.Table<Text, Tabletop> = store.Table(),
}

pub State is store.Tables

pub const database = saved_state.Database<State>.new()

pub State is saved_state.Stored {
  keeps_members = true

  fn rules(before: State, after: State, edit tx: Tx) {
    // A new table won't compile until it's listed here.
    State { figures, tabletops } = after

    is_sculptor = tx.role >= sculptor_role
    only_sculptor = figures.all_changes(before.figures, (_, _, _) => is_sculptor)
      and tabletops.all_changes(before.tabletops, (_, _, _) => is_sculptor)
    tx.guard_rule("only the sculptor changes the catalog", only_sculptor)
  }
}
