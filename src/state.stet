// The map as it's saved.
import server/saved_state
import server/store

data TownRow { names: List<Text> }

pub type State { towns: store.Table<Text, TownRow> = store.Table() }

pub State is store.Tables

pub State is saved_state.Stored {
  fn rules(_before: State, _after: State, edit _tx: saved_state.Tx) {}
}

pub const database = saved_state.Database<State>.new()

pub fn State.town_count(self) -> Size { @towns.size() }
