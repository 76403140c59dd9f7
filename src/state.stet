// The map as it's saved, and the atlas that's made from it. One change to the store edits both, so
// they can't disagree, and nobody sees a version before it's on disk.
import server/rules
import server/saved_state
import server/store
import ./atlas { Atlas, Id }
import ./label { Names }
import ./update { Change, Labeler, StreetData, TownData, Update }

data TownRow { names: Names }
data StreetRow { names: Names, houses: List<Names> }

const latest = 0  // The key of the only row of `atlases`.

pub type State {
  version: Int = 0,
  towns: store.Table<Id, TownRow> = store.Table(),
  streets: store.Table<(Id, Id), StreetRow> = store.Table(),  // by town, and then by street
  atlases: store.Table<Int, Frozen<Atlas>, store.Unsaved> = store.Table(),
}

pub State is store.Tables

pub State is saved_state.Stored {
  fn rules(_before: State, _after: State, edit _tx: saved_state.Tx) {}
}

pub const database = saved_state.Database<State>.new()

// Holds the atlas until the first update puts one in the store. Startup can't put it there, since
// the store takes no changes while its disk is full, and lookups have to work then too.
pub shared port Startup = StartupAtlas { get, release }

pub type StartupAtlas { atlas: Frozen<Atlas>? }

pub fn StartupAtlas.load() -> StartupAtlas {
  StartupAtlas { atlas: Frozen.of(database.state().read_atlas()) }
}

fn StartupAtlas.get(self) -> Frozen<Atlas>? { @atlas }

fn StartupAtlas.release(edit self) { @atlas = none }

pub fn latest_atlas() -> Frozen<Atlas> { database.state().atlas(Startup.get()) }

// Returns the map's new version, once that's on disk.
pub fn commit(update: Update) -> Int {
  at_startup = Startup.get()
  version = database.change(rules.no_caller(), (state, _) => state.apply(update, at_startup))
  Startup.release()
  version
}

fn State.atlas(self, at_startup: Frozen<Atlas>?) -> Frozen<Atlas> {
  (@atlases.get(latest) else at_startup) else panic("the first atlas is kept until an update")
}

fn State.read_atlas(self) -> Atlas {
  var labeler = Labeler.new(), edits = List<atlas.Edit>()
  for row in @towns.all() {
    edits.push(labeler.edit_for(:put_town(TownData { id: row.key(), names: row.value().names })))
  }

  for row in @streets.all() {
    (town, id) = row.key()
    StreetRow { names, houses } = row.value()
    edits.push(labeler.edit_for(:put_street(StreetData { town, id, names, houses })))
  }

  Atlas.empty().edited(edits, @version)
}

fn State.apply(edit self, update: Update, at_startup: Frozen<Atlas>?) -> Int {
  @version += 1
  @atlases.put(latest, Frozen.of(@atlas(at_startup).edited(update.edits, @version)))
  for change in update.changes { @save(change) }

  @version
}

fn State.save(edit self, change: Change) {
  match change {
    :put_town(town) => @towns.put(town.id, TownRow { names: town.names })
    :put_street(street) => @streets.put((street.town, street.id), StreetRow {
      names: street.names,
      houses: street.houses,
    })
    :drop_town(id) => {
      @towns.remove(id)
      for key in @streets.all().under(id).keys() { @streets.remove(key) }
    }
    :drop_street(town, id) => @streets.remove((town, id))
  }
}
