// How the saved map and the atlas stand partway through an update or a startup.
part of state

// True if no row is at fault that wasn't before. Unlike `is_valid`, each part of this can be proved
// of a change one row at a time.
spec fn State.is_no_worse_than(self, before: State) -> Bool {
  @adds_only_sound_towns(before) and @adds_only_sound_streets(before) and @loses_no_street(before)
}

spec fn State.adds_only_sound_towns(self, before: State) -> Bool {
  every id: Id {
    if @towns.row(id) is some(row) { identical(before.towns.row(id), some(row)) or row.is_sound() }
  }
}

spec fn State.adds_only_sound_streets(self, before: State) -> Bool {
  every key: (Id, Id) {
    if @streets.row(key) is some(row) {
      identical(before.streets.row(key), some(row)) or row.is_sound()
    }
  }
}

// True if any street that has no town was already like that.
spec fn State.loses_no_street(self, before: State) -> Bool {
  every key: (Id, Id) {
    if @streets.row(key) is not none and @towns.row(key.0) is none {
      identical(@streets.row(key), before.streets.row(key)) and before.towns.row(key.0) is none
    }
  }
}

// True if this would agree with the atlas once the edits were made to that.
spec fn State.agrees_after(self, map: Atlas, edits: [Edit]) -> Bool {
  every id: Id {
    is_same_town(@towns.row(id), map.town_label_after(edits, id))
  }
    and every key: (Id, Id) {
      is_same_street(@streets.row(key), map.street_after(edits, key.0, key.1))
    }
}

// True if this has the rows of `before`, with just this change made.
spec fn State.follows(self, before: State, change: Change) -> Bool {
  every id: Id {
    match change {
      :put_town(town) if town.id == id => @towns.row(id) == TownRow { names: town.names }
      :drop_town(town) if town == id => @towns.row(id) is none
      else => @towns.row(id) == before.towns.row(id)
    }
  }
    and every key: (Id, Id) {
      match change {
        :put_street(street) if (street.town, street.id) == key => @streets.row(key)
          == StreetRow { names: street.names, houses: street.houses }
        :drop_street(town, id) if (town, id) == key => @streets.row(key) is none
        :drop_town(town) if town == key.0 => @streets.row(key) is none
        else => @streets.row(key) == before.streets.row(key)
      }
    }
}
