// The map as it's saved, and the atlas that's made from it. One change to the store edits both, so
// they can't disagree, and nobody sees a version before it's on disk.
import server/rules
import server/saved_state
import server/store
import ./atlas { Atlas, Id }
import ./label { Names }
import ./update { Change, Labeler, StreetData, TownData, Update }

data TownRow { names: Names }
data StreetRow { names: Names, houses: List<Names> }

const latest = 0  // The key of the only row of `atlases`.

pub type State {
  version: Int = 0,
  towns: store.Table<Id, TownRow> = store.Table(),
  streets: store.Table<(Id, Id), StreetRow> = store.Table(),  // by town, and then by street
  atlases: store.Table<Int, Frozen<Atlas>, store.Unsaved> = store.Table(),
}

pub State is store.Tables

pub State is saved_state.Stored {
  fn rules(_before: State, _after: State, edit _tx: saved_state.Tx) {}
}

pub const database = saved_state.Database<State>.new()

// Makes the atlas from the saved map. Call it once, before anything else uses the store.
pub fn load_atlas() {
  database.change(rules.no_caller(), (state, tx) => {
    tx.allow_when_full()  // It saves nothing, and lookups have to work on a full disk.
    state.rebuild_atlas()
  })
}

// Returns the map's new version, once that's on disk.
pub fn commit(update: Update) -> Int {
  database.change(rules.no_caller(), (state, _) => state.apply(update))
}

pub fn State.atlas(self) -> Frozen<Atlas> {
  @atlases.get(latest) else panic("the atlas is loaded at startup")
}

fn State.rebuild_atlas(edit self) {
  var labeler = Labeler.new(), edits = List<atlas.Edit>()
  for row in @towns.all() {
    edits.push(labeler.edit_for(:put_town(TownData { id: row.key(), names: row.value().names })))
  }

  for row in @streets.all() {
    (town, id) = row.key()
    StreetRow { names, houses } = row.value()
    edits.push(labeler.edit_for(:put_street(StreetData { town, id, names, houses })))
  }

  @atlases.put(latest, Frozen.of(Atlas {}.edited(edits, @version)))
}

fn State.apply(edit self, update: Update) -> Int {
  @version += 1
  @atlases.put(latest, Frozen.of(@atlas().edited(update.edits, @version)))
  for change in update.changes { @save(change) }

  @version
}

fn State.save(edit self, change: Change) {
  match change {
    :put_town(town) => @towns.put(town.id, TownRow { names: town.names })
    :put_street(street) => @streets.put((street.town, street.id), StreetRow {
      names: street.names,
      houses: street.houses,
    })
    :drop_town(id) => {
      @towns.remove(id)
      for key in @streets.all().under(id).keys() { @streets.remove(key) }
    }
    :drop_street(town, id) => @streets.remove((town, id))
  }
}
