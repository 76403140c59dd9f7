import ./sample_maps { addresses, street, town }

// With few ids and names, random changes often meet. One id is the start of another.
type Key = a | ab | b
type Word = ash | elm | oak

type Step =
  | put_town(Key, Word)
  | put_street(town: Key, id: Key, name: Word, houses: Set<Word>)
  | drop_town(Key)
  | drop_street(town: Key, id: Key)

fn Step.change(self) -> Change {
  match self {
    :put_town(id, name) => town(id.name, name.name)
    :put_street(place, id, name, houses) =>
      street(place.name, id.name, name.name, houses.map(house => house.name))
    :drop_town(id) => :drop_town(Id(id.name))
    :drop_street(place, id) => :drop_street(Id(place.name), Id(id.name))
  }
}

type Model { towns: Map<Key, Word> = Map(), streets: Map<(Key, Key), (Word, Set<Word>)> = Map() }

// Returns false if the step isn't allowed.
fn Model.follow(edit self, step: Step) -> Bool {
  match step {
    :put_town(id, name) => @towns[id] = name
    :put_street(place, id, name, houses) => {
      if not @towns.has(place) { return false }
      @streets[(place, id)] = (name, houses)
    }
    :drop_town(id) => {
      @towns.swap_remove(id)
      @streets.retain((key, _) => key.0 != id)
    }
    :drop_street(place, id) => @streets.swap_remove((place, id))
  }

  true
}

fn Model.addresses(self) -> List<Text> {
  var found = List<Text>()
  for (place, _), (name, houses) in @streets {
    town_name = @towns.get(place) else panic("a street has a town")
    for house in houses { found.push("{town_name.name}, {name.name} {house.name}") }
  }

  found.sorted()
}

test "updates leave the map that a plain model has, and a restart finds the same" (
  updates: List<List<Step>>,
) {
  var state = State {}, model = Model {}
  at_startup = Frozen.of(state.read_atlas())
  for steps in updates {
    var update = Update(state.version)
    for step in steps {
      if model.follow(step) { update.add(step.change(), state.atlas(at_startup).pool) }
    }

    version = state.apply(update, at_startup)
    latest_map = state.atlas(none)
    expect latest_map.version == version
    expect addresses(latest_map.value).sorted() == model.addresses()
    expect state.read_atlas() == latest_map.value
  }
}

// Returns an update that was sent while the map was empty.
fn update_of(changes: [Change]) -> Update {
  var update = Update(0)
  for change in changes { update.add(change, Atlas.empty().pool) }
  update
}

test "the map is the same in one update, or in several that were all begun before any committed" (
  updates: List<List<Step>>,
) {
  var divided = State {}, whole = State {}, model = Model {}, all = List<Change>()
  at_startup = Frozen.of(Atlas.empty())
  for steps in updates {
    changes = steps.filter_map(step => if model.follow(step) { step.change() } else { none })
    _ = divided.apply(update_of(changes), at_startup)
    all.append(changes)
  }

  _ = whole.apply(update_of(all), at_startup)
  (a, b) = (divided.atlas(at_startup), whole.atlas(none))
  expect a.towns == b.towns and a.pool == b.pool
}

test "a saved name that now has too many spellings still loads" {
  name = "N N N N N N N N N N N Gardens"  // A build that didn't know N could have saved this.
  var state = State { version: 1 }
  state.save(town("1", name))
  state.save(street("1", "1", name, ["1"]))
  expect addresses(state.read_atlas()) == ["{name}, {name} 1"]
}

// ## The rules, which no update breaks, so these break them on purpose

// Returns the name of the rule that an edit breaks, on a map of Bath with a street and York with
// none.
fn broken_rule(make_edit: fn(edit State) fails Rejection) -> Text? {
  var before = State {}
  changes = [town("bath", "Bath"), town("york", "York"), street("bath", "1", "Circus", ["1"])]
  _ = before.apply(update_of(changes), Frozen.of(Atlas.empty()))

  var after = copy before, tx = saved_state.fake_tx("", Moment.epoch())
  make_edit(edit after)
  saved_state.run_rules(before, after, edit tx)
  tx.broken_rule.map(rule => "{rule.text()}")
}

fn State.next_version(edit self) { _ = @apply(Update(@version), none) }

test "a street can't be saved without its town" {
  for (place, broken) in [("york", none), ("leeds", some("every street has its town"))] {
    expect broken == broken_rule(state => {
      state.next_version()
      state.streets.put((Id(place), "1"), StreetRow { names: ["High St"], houses: [] })
    })
  }
}

test "a town can't be removed without its streets" {
  for (place, broken) in [("york", none), ("bath", some("every street has its town"))] {
    expect broken == broken_rule(state => {
      state.next_version()
      state.towns.remove(Id(place))
    })
  }
}

test "the map can't change without the next version and its atlas" {
  rule = "a changed map gets the next version, and an atlas"
  expect broken_rule(state => state.towns.remove("york")) == rule
  expect broken_rule(state => state.streets.remove(("bath", "1"))) == rule
  expect broken_rule(state => state.version += 1) == rule
  expect broken_rule(state => for _ in 0..2 { state.next_version() }) == rule
}
