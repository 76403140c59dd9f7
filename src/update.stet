// A map update: the changes as a supplier sends them, and the edits that they make to an atlas.
import json { Json }
import unicode
import ./atlas { Atlas, Edit, Id, Street }
import ./label { Label, Names }
import ./pool { hash_of, Pool }
import ./rejection { Rejection }

pub data TownData is Json { id: Id, names: Names }
pub data StreetData is Json { town: Id, id: Id, names: Names, houses: List<Names> }

// Putting a town keeps its streets. Putting a street replaces all of its houses.
pub type Change =
  | put_town(TownData)
  | put_street(StreetData)
  | drop_town(id: Id)
  | drop_street(town: Id, id: Id)

// True if every name can be spelled, and no house is listed twice.
pub spec fn Change.is_sound(self) -> Bool {
  match self {
    :put_town(town) => is_sound_place(town.names)
    :put_street(street) => is_sound_place(street.names) and are_sound_houses(street.houses)
    :drop_town(_) | :drop_street(_, _) => true
  }
}

pub spec fn is_sound_place(names: Names) -> Bool {
  opaque
  Label.of_place(names) returns _
}

pub spec fn are_sound_houses(houses: [Names]) -> Bool {
  opaque
  refuse_duplicates(houses) returns _ and every names in houses { Label.of_house(names) returns _ }
}

// True if the edit has this change's ids, and the labels of its names.
pub spec fn Change.is_made_by(self, made: Edit) -> Bool {
  match self {
    :put_town(town) =>
      made is :put_town(id, label) and id == town.id and is_place(label.value, town.names)
    :put_street(sent) => made is :put_street(town, street)
      and town == sent.town
      and street.id == sent.id
      and is_street(street.value, sent.names, sent.houses)
    :drop_town(id) => made == :drop_town(id)
    :drop_street(town, id) => made == :drop_street(town, id)
  }
}

pub spec fn is_place(label: Label, names: Names) -> Bool {
  opaque
  Label.of_place(names) returns made and made == label
}

spec fn is_house(label: Label) -> Bool {
  Label.of_house(label.names) returns made and made == label
}

pub spec fn is_street(street: Street, names: Names, houses: [Names]) -> Bool {
  opaque
  is_place(street.label, names)
    and is_permutation(street.houses.map(house => house.names), houses)
    and every house in street.houses { is_house(house.value) }
}

// Turns changes into edits. Houses with the same names share one label, which is the pool's if it
// has one. It finds them by a hash of their names, since copies of the names would leave holes all
// through the atlas when they were freed.
pub type Labeler { already_spelled: Map<u64, Frozen<Label>> = Map() }
  claim every _, label in @already_spelled {
    Label.of_house(label.names) returns _ and is_house(label.value)
  }

pub fn Labeler.new() -> Labeler { Labeler {} }

pub fn Labeler.edit_for(edit self, change: Change, pool: Pool) -> Edit {
  claim succeeds == change.is_sound()
  claim if succeeds { change.is_made_by(result) }

  match change {
    :put_town(town) => :put_town(town.id, Frozen.of(Label.of_place(town.names)))
    :put_street(street) => :put_street(street.town, Frozen.of(@street(street, pool)))
    :drop_town(id) => :drop_town(id)
    :drop_street(town, id) => :drop_street(town, id)
  }
}

fn Labeler.street(edit self, street: StreetData, pool: Pool) -> Street {
  claim succeeds == (is_sound_place(street.names) and are_sound_houses(street.houses))
  claim if succeeds {
    result.id == street.id and is_street(result, street.names, street.houses)
  }

  refuse_duplicates(street.houses)
  houses = street.houses.map(names => @house_label(names, pool))
  prove houses.map(house => house.names) == street.houses
  prove every house in houses { is_house(house.value) }
  spec unsorted = houses
  made = Street(street.id, Label.of_place(street.names), houses)
  proof permutation_map(made.houses, unsorted, house => house.names)
  made
}

// A house is known by its main name, so one that's listed twice would be counted twice.
fn refuse_duplicates(houses: [Names]) {
  claim succeeds == houses.all_distinct(names => unicode.name_key(names[0]))

  main_names = Set.of(houses.map(names => unicode.name_key(names[0])))
  if main_names.size < houses.size { fail Rejection.duplicate_house }
}

fn Labeler.house_label(edit self, names: Names, pool: Pool) -> Frozen<Label> {
  claim succeeds == (Label.of_house(names) returns _)
  claim if succeeds { result.names == names and is_house(result.value) }

  hash = hash_of(names)
  if @already_spelled.get(hash) is some(label) and label.names == names { return label }
  label = pool.shared(Frozen.of(Label.of_house(names)))
  @already_spelled[hash] = label
  label
}

// The changes that a client has sent and not yet committed. Each is spelled as it arrives, which
// leaves little work for the commit.
pub type Update {
  pub readonly changes: List<Change> = [],
  pub readonly edits: List<Edit> = [],
  labeler: Labeler = Labeler {},
  version_when_begun: Int,  // of the map
}
  // What gets saved and what gets searched are the same changes, in the same order.
  claim @changes.size == @edits.size
    and every at, change in @changes { change.is_sound() and change.is_made_by(@edits[at]) }

pub fn Update.new(version_when_begun: Int) -> Update { Update { version_when_begun } }

// The pool is the latest map's. An update doesn't keep it, or a slow one would hold on to old
// names.
pub fn Update.add(edit self, take change: Change, pool: Pool) {
  claim succeeds == change.is_sound()
  claim if succeeds { identical(@changes, old @changes + [change]) }

  @edits.push(@labeler.edit_for(change, pool))
  @changes.push(change)
}

// Returns the edits, made of the labels in this map's pool. They already are, unless another
// update has committed since this one began.
pub fn Update.edits_to_commit(self, map: Atlas) -> List<Edit> {
  claim identical(result, @edits)

  if map.version == @version_when_begun { return @edits }
  @edits.map(change => change.with_labels_from(map.pool))
}
