// A map update: the changes as a supplier sends them, and the edits that they make to an atlas.
import json { Json }
import unicode
import ./atlas { Edit, Id, Street }
import ./label { Label, Names }
import ./rejection { Rejection }

pub data TownData is Json { id: Id, names: Names }
pub data StreetData is Json { town: Id, id: Id, names: Names, houses: List<Names> }

// Putting a town keeps its streets. Putting a street replaces all of its houses.
pub type Change =
  | put_town(TownData)
  | put_street(StreetData)
  | drop_town(id: Id)
  | drop_street(town: Id, id: Id)

// Turns changes into edits. Millions of houses have only a few thousand numbers between them, so
// it makes one label for each number, and the houses share it.
pub type Labeler { house_labels: Map<List<Text>, Frozen<Label>> = Map() }
  // A house never gets another house's label.
  claim every names, label in @house_labels { label.names == names }

pub fn Labeler.new() -> Labeler { Labeler {} }

pub fn Labeler.edit_for(edit self, change: Change) -> Edit {
  match change {
    :put_town(town) => :put_town(town.id, Frozen.of(Label.of_place(town.names)))
    :put_street(street) => :put_street(street.town, Frozen.of(@street(street)))
    :drop_town(id) => :drop_town(id)
    :drop_street(town, id) => :drop_street(town, id)
  }
}

fn Labeler.street(edit self, street: StreetData) -> Street {
  // A house is known by its main name, so one that's listed twice would be counted twice.
  main_names = Set.of(street.houses.map(names => unicode.name_key(names[0])))
  if main_names.size < street.houses.size { fail Rejection.duplicate_house }

  prove street.houses.all_distinct(names => names[0])
  houses = street.houses.map(names => @house_label(names))
  prove every at, house in houses { house.names == street.houses[at] }
  Street(street.id, Label.of_place(street.names), houses)
}

fn Labeler.house_label(edit self, names: Names) -> Frozen<Label> {
  claim if succeeds { result.names == names }

  if @house_labels.get(names) is some(label) { return label }
  label = Frozen.of(Label.of_house(names))
  @house_labels[names] = label
  label
}

// The changes that a client has sent and not yet committed. Each is spelled as it arrives, which
// leaves little work for the commit.
pub type Update {
  pub readonly changes: List<Change> = [],
  pub readonly edits: List<Edit> = [],
  labeler: Labeler = Labeler {},
}

pub fn Update.new() -> Update { Update {} }

pub fn Update.add(edit self, take change: Change) {
  @edits.push(@labeler.edit_for(change))
  @changes.push(change)
}
