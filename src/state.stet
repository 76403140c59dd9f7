// The map as it's saved, and the atlas that's made from it. One change to the store edits both, so
// they can't disagree, and nobody sees a version before it's on disk.
import server/rules
import server/saved_state
import server/store
import ./atlas { Atlas, Id }
import ./label { Names }
import ./rejection { Rejection }
import ./update { Change, Labeler, StreetData, TownData, Update }

data TownRow { names: Names }
data StreetRow { names: Names, houses: List<Names> }

const latest = 0  // The key of the only row of `atlases`.

pub type State {
  version: Int = 0,
  towns: store.Table<Id, TownRow> = store.Table(),
  streets: store.Table<(Id, Id), StreetRow> = store.Table(),  // by town, and then by street
  atlases: store.Table<Int, Frozen<Atlas>, store.Unsaved> = store.Table(),
}

pub State is store.Tables

pub State is saved_state.Stored {
  fn rules(before: State, after: State, edit tx: saved_state.Tx) {
    State { version, towns, streets, atlases } = after

    // The server couldn't start on a map that broke this.
    has_town = streets.all_changes(before.streets, (key, _, row) => row is none or towns.has(key.0))
      and towns.all_changes(
        before.towns,
        (id, _, row) => row is not none or streets.count_under(id) == 0,
      )
    kept_has_town = tx.keeps_rule("every street has its town", has_town)
    proved require kept_has_town
    if not tx.skips_proof {
      proved require if before.has_no_lost_street() { after.has_no_lost_street() }
    }

    is_unchanged = version == before.version
      and towns.all_changes(before.towns, (_, _, _) => false)
      and streets.all_changes(before.streets, (_, _, _) => false)
    is_next = version == before.version + 1 and atlases.get(latest)?.version == version
    kept_version =
      tx.keeps_rule("a changed map gets the next version, and an atlas", is_unchanged or is_next)
    proved require kept_version
  }
}

spec fn State.has_no_lost_street(self) -> Bool {
  every key: (Id, Id) {
    if @streets.row(key) is not none { @towns.row(key.0) is not none }
  }
}

// True if any street that has no town was already like that.
spec fn State.loses_no_street(self, before: State) -> Bool {
  every key: (Id, Id) {
    if @streets.row(key) is not none and @towns.row(key.0) is none {
      identical(@streets.row(key), before.streets.row(key)) and before.towns.row(key.0) is none
    }
  }
}

pub proof fn new_state_is_valid() { claim State {}.has_no_lost_street() }

pub const database = saved_state.Database<State>.new()

// Holds the atlas until the first update puts one in the store. Startup can't put it there, since
// the store takes no changes while its disk is full, and lookups have to work then too.
pub shared port Startup = StartupAtlas { get, release }

pub type StartupAtlas { atlas: Frozen<Atlas>? }

pub fn StartupAtlas.load() -> StartupAtlas {
  StartupAtlas { atlas: Frozen.of(database.state().read_atlas()) }
}

fn StartupAtlas.get(self) -> Frozen<Atlas>? { @atlas }

fn StartupAtlas.release(edit self) { @atlas = none }

pub fn latest_atlas() -> Frozen<Atlas> { database.state().atlas(Startup.get()) }

// Returns the map's new version, once that's on disk.
pub fn commit(update: Update) -> Int {
  at_startup = Startup.get()
  version = database.change(rules.no_caller(), (state, _) => state.apply(update, at_startup))
  Startup.release()
  version
}

fn State.atlas(self, at_startup: Frozen<Atlas>?) -> Frozen<Atlas> {
  (@atlases.get(latest) else at_startup) else panic("the first atlas is kept until an update")
}

fn State.read_atlas(self) -> Atlas {
  var labeler = Labeler.new(), edits = List<atlas.Edit>()
  for row in @towns.all() {
    edits.push(labeler.edit_for(:put_town(TownData { id: row.key(), names: row.value().names })))
  }

  for row in @streets.all() {
    (town, id) = row.key()
    StreetRow { names, houses } = row.value()
    edits.push(labeler.edit_for(:put_street(StreetData { town, id, names, houses })))
  }

  Atlas.empty().edited(edits, @version)
}

fn State.apply(edit self, update: Update, at_startup: Frozen<Atlas>?) -> Int {
  claim if succeeds { @loses_no_street(old self) }
  claim if succeeds {
    result == @version
      and @version == old @version + 1
      and @atlases.row(latest)?.version == @version
  }

  @version += 1
  @atlases.put(latest, Frozen.of(@atlas(at_startup).edited(update.edits, @version)))
  for change in update.changes {
    invariant @loses_no_street(old self)

    @save(change)
  }

  @version
}

fn State.save(edit self, change: Change) {
  claim if succeeds { @loses_no_street(old self) }

  match change {
    :put_town(town) => @towns.put(town.id, TownRow { names: town.names })
    :put_street(StreetData { town, id, names, houses }) => {
      if not @towns.has(town) { fail Rejection.no_such_town }
      @streets.put((town, id), StreetRow { names, houses })
    }
    :drop_town(id) => {
      @towns.remove(id)
      _ = @streets.remove_range(:under(id))
    }
    :drop_street(town, id) => @streets.remove((town, id))
  }
}
