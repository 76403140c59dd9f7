// One version of the map, laid out for searching. Its parts are frozen, so a new version shares
// every street that didn't change with the older ones that entries are still using.
import ./label { Label }
import ./rejection { Rejection }

pub type Id = Text where 1 <= it.size <= 64 and it.bytes.all(byte => byte is '!'..='~')

// Each list is in the order in which it's shown. A destination is one item of `houses`.
pub data Street { id: Id, label: Label, houses: List<Frozen<Label>> }
pub data Town { id: Id, label: Frozen<Label>, streets: List<Frozen<Street>> }
pub data Atlas { version: Int = 0, towns: List<Frozen<Town>> = [] }

// Call this before a search looks at the town's houses. A search meets each street's cache misses
// one after another, while in this short loop they overlap.
pub fn Town.prefetch_houses(self) {
  for street in @streets { street.houses.prefetch(0) }
}

// Dropping what isn't there does nothing, so an update can safely be sent twice.
pub type Edit =
  | put_town(id: Id, label: Frozen<Label>)
  | put_street(town: Id, street: Frozen<Street>)
  | drop_town(id: Id)
  | drop_street(town: Id, id: Id)

// Returns this map with the edits made in order, as the given version.
pub fn Atlas.edited(self, edits: [Edit], version: Int) -> Atlas {
  var draft = Draft { towns: Map.of(@towns, town => (town.id, town)) }
  for change in edits { draft.apply(change) }

  Atlas { version, towns: draft.finish() }
}

// A map that's being edited. Once a town's streets are in `streets`, the list in `towns` is stale.
type Draft { towns: Map<Text, Frozen<Town>>, streets: Map<Text, Map<Text, Frozen<Street>>> = Map() }

fn Draft.apply(edit self, change: Edit) {
  match change {
    :put_town(id, label) => {
      streets = if @towns.get(id) is some(town) { copy town.streets } else { [] }
      @towns[id] = Frozen.of(Town { id, label, streets })
    }
    :put_street(town, street) => @streets_to_edit(town).put(street.id, street)
    :drop_town(id) => {
      @towns.swap_remove(id)
      @streets.swap_remove(id)
    }
    :drop_street(town, id) => if @towns.has(town) { @streets_to_edit(town).swap_remove(id) }
  }
}

fn Draft.streets_to_edit(edit self, id: Str) -> edit Map<Text, Frozen<Street>> fails Rejection {
  town = @towns.get(id) else fail Rejection.no_such_town
  @streets.get_or_insert_by(id, () => Map.of(town.streets, street => (street.id, street)))
}

fn Draft.finish(self) -> List<Frozen<Town>> {
  var towns = List<Frozen<Town>>()
  for id, town in @towns {
    if @streets.get(id) is some(by_id) {
      var streets = by_id.values()
      streets.sort_by(street => (street.label.sort_key[..], street.id[..]))
      towns.push(Frozen.of(Town { id: town.id, label: town.label, streets }))
    } else {
      towns.push(town)
    }
  }

  towns.sort_by(town => (town.label.sort_key[..], town.id[..]))
  towns
}
