import ./label { Name }

fn Node.uses(self) -> List<Use> {
  match self {
    :leaf(uses) => uses
    :fork(zero, one, _) => zero.uses() + one.uses()
  }
}

fn numbered(size: Size) -> List<Frozen<Label>> {
  List.filled_by(size, number => Frozen.of(Label.of_house([Name("{number}")])))
}

fn pool_of(houses: [Frozen<Label>]) -> Pool {
  var recount = Recount(Pool.empty())
  recount.add(houses)
  recount.pool()
}

type UnderSixty = Int where 0 <= it < 60
type Step = add_street(first: UnderSixty, size: UnderSixty) | remove_street(u8)
type Steps = List<Step> where it.size <= 8
type Updates = List<Steps> where it.size <= 8

test "a pool has just the labels that houses have, however they came and went" (updates: Updates) {
  labels = numbered(120)
  var pool = Pool.empty(), streets = List<List<Frozen<Label>>>()
  for steps in updates {
    var recount = Recount(pool)
    for step in steps {
      match step {
        :add_street(first, size) => {
          recount.add(labels[first..first + size])
          streets.push(labels[first..first + size])
        }
        :remove_street(turn) => if streets.size > 0 {
          recount.remove(streets.remove(turn % streets.size))
        }
      }
    }

    pool = recount.pool()
    houses = streets.flat_map(street => street)
    var counts = Map<Text, Int>()
    for house in houses { counts.increment(house.names[0]) }
    expect Map.of(pool.root.uses(), use => (Text(use.label.names[0]), Int(use.houses))) == counts
    expect houses.all(house => pool.root.find(hash_of(house.names), top_bit) == house)
    expect pool == pool_of(houses)
  }
}

test "a recount goes on rightly after it has had too many labels to set aside" {
  set_time_limit(120s)
  houses = numbered(max_set_aside + 10)
  var recount = Recount(pool_of(houses[1..]))
  recount.add(houses[..2])
  recount.remove(houses[5..])
  expect recount.houses_gained.is_empty()
  recount.remove(houses[1..3])
  recount.add(houses[4..6])
  expect recount.pool() == pool_of(houses[..2] + houses[3..5] + houses[4..6])
}
