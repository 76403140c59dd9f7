// One version of the map, laid out for searching. Its parts are frozen, so a new version shares
// every street that didn't change with the older ones that entries are still using.
part proofs/atlas

import ./label { Label }
import ./pool { Pool, Recount }
import ./rejection { Rejection }

pub type Id = Text where 1 <= it.size <= 64 and it.bytes.all(byte => byte is '!'..='~')

// Each list is in the order in which it's shown. A destination is one item of `houses`.
pub type Street {
  pub readonly id: Id,
  pub readonly label: Label,
  pub readonly houses: List<Frozen<Label>>,
}
  // No house is in a street twice.
  claim @houses.all_distinct(house => house.names[0])
  claim every at in 1..@houses.size { @houses[at - 1].sort_key <= @houses[at].sort_key }

pub type Town {
  pub readonly id: Id,
  pub readonly label: Frozen<Label>,
  pub readonly streets: List<Frozen<Street>>,
}
  // No street is in a town twice.
  claim @streets.all_distinct(street => street.id)
  claim every at in 1..@streets.size {
    @streets[at - 1].label.sort_key <= @streets[at].label.sort_key
  }

// The pool comes before the towns so that it's dropped first. Labels are then freed street by
// street, which is much quicker than in order of hash.
pub type Atlas {
  pub readonly version: Int,
  pub readonly pool: Pool,  // The houses share its labels, as pool.stet describes.
  pub readonly towns: List<Frozen<Town>>,
}
  // No town is on the map twice.
  claim @towns.all_distinct(town => town.id)
  claim every at in 1..@towns.size { @towns[at - 1].label.sort_key <= @towns[at].label.sort_key }

pub fn Street.new(id: Id, take label: Label, take houses: List<Frozen<Label>>) -> Street {
  proved require houses.all_distinct(house => house.names[0])
  claim result.id == id and result.label == label and is_permutation(result.houses, houses)

  houses.sort_by(house => house.sort_key[..])
  Street { id, label, houses }
}

pub fn Atlas.empty() -> Atlas { Atlas { version: 0, towns: [], pool: Pool.empty() } }

// Call this before a search looks at the town's houses. A search meets each street's cache misses
// one after another, while in this short loop they overlap.
pub fn Town.prefetch_houses(self) {
  for street in @streets { street.houses.prefetch(0) }
}

// Dropping what isn't there does nothing, so a drop can safely be sent twice.
pub type Edit =
  | put_town(id: Id, label: Frozen<Label>)
  | put_street(town: Id, street: Frozen<Street>)
  | drop_town(id: Id)
  | drop_street(town: Id, id: Id)

// Returns the same edit, made of the pool's labels wherever it has them.
pub fn Edit.with_labels_from(self, pool: Pool) -> Edit {
  claim identical(result, self)

  :put_street(town, street) = self else return self
  houses = street.houses.map(house => pool.shared(house))
  :put_street(town, Frozen.of(Street { id: street.id, label: street.label, houses }))
}

// ## What edits should do

pub spec fn Atlas.town(self, id: Str) -> Frozen<Town>? { @towns.first_where(town => town.id == id) }

pub spec fn Town.street(self, id: Str) -> Frozen<Street>? {
  @streets.first_where(street => street.id == id)
}

pub spec fn Atlas.town_label(self, id: Str) -> Frozen<Label>? { @town(id)?.label }

pub spec fn Atlas.street(self, town: Str, id: Str) -> Frozen<Street>? {
  (try @town(town)).street(id)
}

// A town's label after the edits, or none if it isn't on the map then.
pub spec fn Atlas.town_label_after(self, edits: [Edit], id: Str) -> Frozen<Label>? {
  last = edits.last() else return @town_label(id)
  last.town_label_after(@town_label_after(edits[..edits.size - 1], id), id)
}

pub spec fn Edit.town_label_after(self, before: Frozen<Label>?, id: Str) -> Frozen<Label>? {
  match self {
    :put_town(put, label) if put == id => label
    :drop_town(dropped) if dropped == id => none
    else => before
  }
}

pub spec fn Atlas.street_after(self, edits: [Edit], town: Str, id: Str) -> Frozen<Street>? {
  last = edits.last() else return @street(town, id)
  last.street_after(@street_after(edits[..edits.size - 1], town, id), town, id)
}

pub spec fn Edit.street_after(
  self,
  before: Frozen<Street>?,
  town: Str,
  id: Str,
) -> Frozen<Street>? {
  match self {
    :put_street(place, street) if place == town and street.id == id => street
    :drop_street(place, dropped) if place == town and dropped == id => none
    :drop_town(place) if place == town => none
    else => before
  }
}

// True if each street that's put has its town on the map at that point.
pub spec fn Atlas.allows(self, edits: [Edit]) -> Bool {
  every at, change in edits {
    if change is :put_street(town, _) { @town_label_after(edits[..at], town) is not none }
  }
}

// ## Editing

// Returns this map with the edits made in order, as the given version.
pub fn Atlas.edited(self, edits: [Edit], version: Int) -> Atlas {
  claim if @allows(edits) { succeeds and result.version == version } else { fails :no_such_town }

  // Each town and street is as the latest edit of it says, and the others are left alone.
  claim if succeeds {
    every id: Text {
      identical(result.town_label(id), @town_label_after(edits, id))
    }
  }

  claim if succeeds {
    every town: Text {
      every id: Text {
        identical(result.street(town, id), @street_after(edits, town, id))
      }
    }
  }

  var draft = Draft { towns: Map.of(@towns, town => (town.id, town)), recount: Recount(@pool) }

  prove every id: Text { identical(draft.towns.get(id), @town(id)) }
  for at, change in edits {
    invariant @allows(edits[..at])
    invariant every id: Text {
      identical(draft.town_label(id), @town_label_after(edits[..at], id))
    }

    invariant every town: Text {
      every id: Text {
        identical(draft.street(town, id), @street_after(edits[..at], town, id))
      }
    }

    draft.apply(change)
  }

  Atlas { version, towns: draft.finish(), pool: draft.recount.pool() }
}

// A map that's being edited. What `labels` and `streets` have for a town overrides what's in
// `towns`, so that a town is only rebuilt once, however many edits it gets.
type Draft {
  towns: Map<Text, Frozen<Town>>,
  labels: Map<Text, Frozen<Label>> = Map(),
  streets: Map<Text, Map<Text, Frozen<Street>>> = Map(),
  recount: Recount,  // of the houses that have each label, for the next pool
}
  claim every id, town in @towns { town.id == id }
  claim every id, _ in @labels { @towns.has(id) }
  claim every id, _ in @streets { @towns.has(id) }
  claim every _, by_id in @streets {
    every id, street in by_id { street.id == id }
  }

fn Draft.apply(edit self, change: Edit) {
  claim if change is :put_street(town, _) and (old self).town_label(town) is none {
    fails :no_such_town
  } else {
    succeeds
  }

  claim if succeeds {
    every id: Text {
      identical(@town_label(id), change.town_label_after((old self).town_label(id), id))
    }
  }

  claim if succeeds {
    every town: Text {
      every id: Text {
        identical(@street(town, id), change.street_after((old self).street(town, id), town, id))
      }
    }
  }

  match change {
    :put_town(id, label) => {
      if @towns.has(id) {
        @labels[id] = label
      } else {
        @towns[id] = Frozen.of(Town { id, label, streets: [] })
      }
    }
    :put_street(town, street) => {
      replaced = @streets_to_edit(town).put(street.id, street)
      @recount.add(street.houses)
      if replaced is some(gone) { @recount.remove(gone.houses) }
    }
    :drop_town(id) => {
      town = @towns.swap_remove(id) else return
      @labels.swap_remove(id)
      streets = @streets.swap_remove(id)?.values() else town.streets
      for gone in streets { @recount.remove(gone.houses) }
    }
    :drop_street(town, id) => {
      if not @towns.has(town) { return }
      if @streets_to_edit(town).swap_remove(id) is some(gone) { @recount.remove(gone.houses) }
    }
  }
}

fn Draft.streets_to_edit(edit self, id: Str) -> edit Map<Text, Frozen<Street>> fails Rejection {
  town = @towns.get(id) else fail Rejection.no_such_town
  @streets.get_or_insert_by(id, () => Map.of(town.streets, street => (street.id, street)))
}

fn Draft.finish(self) -> List<Frozen<Town>> {
  claim result.all_distinct(town => town.id)
  claim every town in result { @is_finished_as(town.value) }
  claim every id, _ in @towns {
    any town in result { town.id == id }
  }

  var towns = List<Frozen<Town>>()
  for id, town in @towns {
    invariant towns.all_distinct(each => each.id)
    invariant every each in towns { not _rest.has(each.id) and @is_finished_as(each.value) }
    invariant every key, _ in @towns {
      _rest.has(key) or any each in towns { each.id == key }
    }

    if @streets.get(id) is some(by_id) {
      var streets = by_id.values()
      streets.sort_by(street => (street.label.sort_key[..], street.id[..]))
      towns.push(Frozen.of(Town { id: town.id, label: @labels.get(id) else town.label, streets }))
    } else if @labels.get(id) is some(label) {
      towns.push(Frozen.of(Town { id: town.id, label, streets: town.streets }))
    } else {
      towns.push(town)
    }
  }

  towns.sort_by(town => (town.label.sort_key[..], town.id[..]))
  towns
}
