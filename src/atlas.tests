import ./sample_maps { addresses, atlas_of, changed, street, town }
import ./update { Change }

fn two_towns() -> Atlas {
  atlas_of([
    town("1", "York"),
    street("1", "1", "Shambles", ["10", "9"]),
    street("1", "2", "Fossgate", ["1"]),
    town("2", "Bath"),
    street("2", "1", "Circus", ["2"]),
  ])
}

test "destinations are in order of town, street and number" {
  expect addresses(two_towns())
    == ["Bath, Circus 2", "York, Fossgate 1", "York, Shambles 9", "York, Shambles 10"]
}

test "a renamed town keeps its streets, and a street that's put again loses its old houses" {
  atlas = changed(two_towns(), [street("1", "1", "Coppergate", ["3"]), town("1", "Aachen")])
  expect addresses(atlas) == ["Aachen, Coppergate 3", "Aachen, Fossgate 1", "Bath, Circus 2"]
}

test "a town that's dropped and put back has no streets" {
  changes = [street("1", "3", "Stonegate", ["1"]), :drop_town("1"), town("1", "York")]
  expect addresses(changed(two_towns(), changes)) == ["Bath, Circus 2"]
}

test "a street is dropped only from its own town, and dropping what isn't there does nothing" {
  changes: List<Change> = [
    :drop_street("1", "1"),
    :drop_street("1", "9"),
    :drop_street("9", "1"),
    :drop_town("9"),
  ]
  expect addresses(changed(two_towns(), changes)) == ["Bath, Circus 2", "York, Fossgate 1"]
}

test "a street needs a town" {
  expect atlas_of([street("1", "1", "Shambles", ["1"]), town("1", "York")]) fails :no_such_town
  expect changed(two_towns(), [
    :drop_town("1"),
    street("1", "1", "Shambles", ["1"]),
  ]) fails :no_such_town
}

test "a street can't list a house twice" {
  expect changed(two_towns(), [
    street("1", "1", "Shambles", ["1a", "2", "1A|Rose Cottage"]),
  ]) fails :duplicate_house
}

test "a town or a street that's put twice is on the map once, and namesakes are kept apart" {
  circus = street("2", "1", "Circus", ["2"])
  atlas = changed(two_towns(), [
    :drop_town("1"),
    town("2", "Bath"),
    circus,
    town("2", "Bath"),
    circus,
    street("2", "2", "Circus", ["3"]),
    town("3", "Bath"),
    street("3", "1", "Circus", ["4"]),
  ])
  expect addresses(atlas) == ["Bath, Circus 2", "Bath, Circus 3", "Bath, Circus 4"]
}

test "a house number is in its place, even with leading zeros or in another script" {
  numbers = each(["1", "02", "3", "007", "10"][..], ["٢", "٩", "١٠"][..])
  atlas = atlas_of([town("1", "York"), street("1", "1", "Row", numbers.reversed())])
  expect addresses(atlas) == numbers.map(number => "York, Row {number}")
}
