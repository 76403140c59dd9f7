// One version of the map, laid out for searching. Its parts are frozen, so a new version shares
// every street that didn't change with the older ones that entries are still using.
import ./label { Label }
import ./rejection { Rejection }

pub type Id = Text where 1 <= it.size <= 64 and it.bytes.all(byte => byte is '!'..='~')

// Each list is in the order in which it's shown. A destination is one item of `houses`.
pub type Street {
  pub readonly id: Id,
  pub readonly label: Label,
  pub readonly houses: List<Frozen<Label>>,
}
  // No house is in a street twice.
  claim @houses.all_distinct(house => house.names[0])

pub type Town {
  pub readonly id: Id,
  pub readonly label: Frozen<Label>,
  pub readonly streets: List<Frozen<Street>>,
}
  // No street is in a town twice.
  claim @streets.all_distinct(street => street.id)

pub type Atlas { pub readonly version: Int, pub readonly towns: List<Frozen<Town>> }
  // No town is on the map twice.
  claim @towns.all_distinct(town => town.id)

pub fn Street.new(id: Id, take label: Label, take houses: List<Frozen<Label>>) -> Street {
  proved require houses.all_distinct(house => house.names[0])

  houses.sort_by(house => house.sort_key[..])
  Street { id, label, houses }
}

pub fn Atlas.empty() -> Atlas { Atlas { version: 0, towns: [] } }

// Call this before a search looks at the town's houses. A search meets each street's cache misses
// one after another, while in this short loop they overlap.
pub fn Town.prefetch_houses(self) {
  for street in @streets { street.houses.prefetch(0) }
}

// Dropping what isn't there does nothing, so an update can safely be sent twice.
pub type Edit =
  | put_town(id: Id, label: Frozen<Label>)
  | put_street(town: Id, street: Frozen<Street>)
  | drop_town(id: Id)
  | drop_street(town: Id, id: Id)

// Returns this map with the edits made in order, as the given version.
pub fn Atlas.edited(self, edits: [Edit], version: Int) -> Atlas {
  var draft = Draft { towns: Map.of(@towns, town => (town.id, town)) }
  for change in edits { draft.apply(change) }

  Atlas { version, towns: draft.finish() }
}

// A map that's being edited. Once a town's streets are in `streets`, the list in `towns` is stale.
type Draft { towns: Map<Text, Frozen<Town>>, streets: Map<Text, Map<Text, Frozen<Street>>> = Map() }
  claim every id, town in @towns { town.id == id }
  claim every _, by_id in @streets {
    every id, street in by_id { street.id == id }
  }

fn Draft.apply(edit self, change: Edit) {
  match change {
    :put_town(id, label) => {
      streets = if @towns.get(id) is some(town) { copy town.streets } else { [] }
      @towns[id] = Frozen.of(Town { id, label, streets })
    }
    :put_street(town, street) => @streets_to_edit(town).put(street.id, street)
    :drop_town(id) => {
      @towns.swap_remove(id)
      @streets.swap_remove(id)
    }
    :drop_street(town, id) => if @towns.has(town) { @streets_to_edit(town).swap_remove(id) }
  }
}

fn Draft.streets_to_edit(edit self, id: Str) -> edit Map<Text, Frozen<Street>> fails Rejection {
  town = @towns.get(id) else fail Rejection.no_such_town
  @streets.get_or_insert_by(id, () => Map.of(town.streets, street => (street.id, street)))
}

fn Draft.finish(self) -> List<Frozen<Town>> {
  claim result.all_distinct(town => town.id)

  var towns = List<Frozen<Town>>()
  for id, town in @towns {
    invariant towns.all_distinct(each => each.id)
    invariant every each in towns { not _rest.has(each.id) }

    if @streets.get(id) is some(by_id) {
      var streets = by_id.values()
      streets.sort_by(street => (street.label.sort_key[..], street.id[..]))
      towns.push(Frozen.of(Town { id: town.id, label: town.label, streets }))
    } else {
      towns.push(town)
    }
  }

  towns.sort_by(town => (town.label.sort_key[..], town.id[..]))
  towns
}
