// The map as it's saved, and the atlas that's made from it. One change to the store edits both, so
// they can't disagree, and nobody sees a version before it's on disk.
part proofs/state

import server/rules
import server/saved_state
import server/store
import ./atlas { Atlas, Edit, Id, Street }
import ./label { Label, Names }
import ./rejection { Rejection }
import ./update {
  are_sound_houses, is_place, is_sound_place, is_street, Change, Labeler, StreetData, TownData,
  Update,
}

data TownRow { names: Names }
data StreetRow { names: Names, houses: List<Names> }

const latest = 0  // The key of the only row of `atlases`.

pub type State {
  version: Int = 0,
  towns: store.Table<Id, TownRow> = store.Table(),
  streets: store.Table<(Id, Id), StreetRow> = store.Table(),  // by town, and then by street
  atlases: store.Table<Int, Frozen<Atlas>, store.Unsaved> = store.Table(),
}

pub State is store.Tables

pub State is saved_state.Stored {
  fn rules(before: State, after: State, edit tx: saved_state.Tx) {
    State { version, towns, streets, atlases } = after

    // The server couldn't start on a map that broke this.
    has_town = streets.all_changes(before.streets, (key, _, row) => row is none or towns.has(key.0))
      and towns.all_changes(
        before.towns,
        (id, _, row) => row is not none or streets.count_under(id) == 0,
      )
    kept_has_town = tx.keeps_rule("every street has its town", has_town)
    proved require kept_has_town

    // These keep the whole map valid, as `state_stays_valid` shows.
    if not tx.skips_proof {
      proved require after.adds_only_sound_towns(before)
      proved require after.adds_only_sound_streets(before)
      proved require after.loses_no_street(before)
    }

    is_unchanged = version == before.version
      and towns.all_changes(before.towns, (_, _, _) => false)
      and streets.all_changes(before.streets, (_, _, _) => false)
    is_next = version == before.version + 1 and atlases.get(latest)?.version == version
    kept_version =
      tx.keeps_rule("a changed map gets the next version, and an atlas", is_unchanged or is_next)
    proved require kept_version
  }
}

// What a startup needs of the saved map: each street has its town, and each row can be labeled.
spec fn State.is_valid(self) -> Bool {
  every id: Id {
    if @towns.row(id) is some(row) { row.is_sound() }
  }
    and every key: (Id, Id) {
      if @streets.row(key) is some(row) { row.is_sound() and @towns.row(key.0) is not none }
    }
}

spec fn TownRow.is_sound(self) -> Bool { is_sound_place(@names) }

spec fn StreetRow.is_sound(self) -> Bool { is_sound_place(@names) and are_sound_houses(@houses) }

// True if the atlas has the saved towns, streets and houses, and no others.
spec fn State.agrees_with(self, map: Atlas) -> Bool {
  map.version == @version
    and every id: Id { is_same_town(@towns.row(id), map.town_label(id)) }
    and every key: (Id, Id) { is_same_street(@streets.row(key), map.street(key.0, key.1)) }
}

spec fn is_same_town(saved: TownRow?, shown: Frozen<Label>?) -> Bool {
  some(row) = saved else return shown is none
  shown is some(label) and is_place(label.value, row.names)
}

spec fn is_same_street(saved: StreetRow?, shown: Frozen<Street>?) -> Bool {
  some(row) = saved else return shown is none
  shown is some(street) and is_street(street.value, row.names, row.houses)
}

pub proof fn new_state_is_valid() { claim State {}.is_valid() }

pub proof fn state_stays_valid(before: State, after: State) {
  require before.is_valid(), after.is_no_worse_than(before)
  claim after.is_valid()
}

pub const database = saved_state.Database<State>.new()

// Holds the atlas until the first update puts one in the store. Startup can't put it there, since
// the store takes no changes while its disk is full, and lookups have to work then too.
pub shared port Startup = StartupAtlas { get, release }

pub type StartupAtlas { atlas: Frozen<Atlas>? }

pub fn StartupAtlas.load() -> StartupAtlas {
  StartupAtlas { atlas: Frozen.of(database.state().read_atlas()) }
}

fn StartupAtlas.get(self) -> Frozen<Atlas>? { @atlas }

fn StartupAtlas.release(edit self) { @atlas = none }

pub fn latest_atlas() -> Frozen<Atlas> { database.state().atlas(Startup.get()) }

// Returns the map's new version, once that's on disk.
pub fn commit(update: Update) -> Int {
  // It's this update that's applied, and the version is the one that it made.
  claim before State.apply(_, applied, _) { identical(applied, update) }
  claim if succeeds {
    any State.apply(_, _, _) returned made { made == result }
  }

  claim if succeeds { Startup.release called }

  at_startup = Startup.get()
  version = database.change(rules.no_caller(), (state, _) => state.apply(update, at_startup))
  Startup.release()
  version
}

fn State.atlas(self, at_startup: Frozen<Atlas>?) -> Frozen<Atlas> {
  (@atlases.get(latest) else at_startup) else panic("the first atlas is kept until an update")
}

fn State.read_atlas(self) -> Atlas {
  // A valid map always loads, as just what was saved.
  claim if @is_valid() { succeeds and @agrees_with(result) }

  // No map is in memory yet, so its pool has no labels to offer. Houses still share theirs, since
  // one labeler makes them all, and `edited` then fills the pool.
  empty = Atlas.empty()
  var labeler = Labeler.new(), edits = List<Edit>()
  for row in @towns.all() {
    invariant every key: (Id, Id) { empty.street_after(edits, key.0, key.1) is none }
    invariant every id: Id {
      _rest.rows_left().has(id) or is_same_town(@towns.row(id), empty.town_label_after(edits, id))
    }

    edits.push(
      labeler.edit_for(:put_town(TownData { id: row.key(), names: row.value().names }), empty.pool)
    )
  }

  for row in @streets.all() {
    invariant if @is_valid() { empty.allows(edits) }
    invariant every id: Id {
      is_same_town(@towns.row(id), empty.town_label_after(edits, id))
    }

    invariant every key: (Id, Id) {
      _rest.rows_left().has(key)
        or is_same_street(@streets.row(key), empty.street_after(edits, key.0, key.1))
    }

    (town, id) = row.key()
    StreetRow { names, houses } = row.value()
    edits.push(labeler.edit_for(:put_street(StreetData { town, id, names, houses }), empty.pool))
  }

  empty.edited(edits, @version)
}

fn State.apply(edit self, update: Update, at_startup: Frozen<Atlas>?) -> Int {
  claim if succeeds { @is_no_worse_than(old self) }
  claim if succeeds {
    result == @version
      and @version == old @version + 1
      and @atlases.row(latest)?.version == @version
  }

  // An update is refused only for a street that has no town, and it keeps the two in agreement.
  claim if ((old @atlases).row(latest) else at_startup) is some(before)
      and (old self).agrees_with(before.value) {
    if before.allows(update.edits) {
      succeeds and @atlases.row(latest) is some(after) and @agrees_with(after.value)
    } else {
      fails :no_such_town
    }
  }

  map = @atlas(at_startup)
  @version += 1
  @atlases.put(latest, Frozen.of(map.edited(update.edits_to_commit(map.value), @version)))
  for at, change in update.changes {
    invariant if (old self).agrees_with(map.value) { @agrees_after(map.value, update.edits[..at]) }

    @save(change)
  }

  @version
}

fn State.save(edit self, change: Change) {
  claim if change is :put_street(street) and (old @towns).row(street.town) is none {
    fails :no_such_town
  } else {
    succeeds
  }

  claim if succeeds and change.is_sound() { @is_no_worse_than(old self) }
  claim if succeeds { @follows(old self, change) }

  match change {
    :put_town(town) => @towns.put(town.id, TownRow { names: town.names })
    :put_street(StreetData { town, id, names, houses }) => {
      if not @towns.has(town) { fail Rejection.no_such_town }
      @streets.put((town, id), StreetRow { names, houses })
    }
    :drop_town(id) => {
      @towns.remove(id)
      @remove_streets_of(id)
    }
    :drop_street(town, id) => @streets.remove((town, id))
  }
}

// `remove_range` would gather the rows that it removes, and a drop has to work when memory is
// short.
fn State.remove_streets_of(edit self, town: Id) {
  claim identical(@towns, old @towns)
  claim every key: (Id, Id) {
    identical(@streets.row(key), if key.0 == town { none } else { (old @streets).row(key) })
  }

  for key in @streets.keys_in(:under(town)) {
    invariant every other: (Id, Id) {
      other.0 == town or identical(@streets.row(other), (old @streets).row(other))
    }

    @streets.remove(key)
  }
}
