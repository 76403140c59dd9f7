// The map that a draft stands for.
part of atlas

spec fn Draft.town_label(self, id: Str) -> Frozen<Label>? {
  @labels.get(id) else @towns.get(id)?.label
}

spec fn Draft.street(self, town: Str, id: Str) -> Frozen<Street>? {
  if @streets.get(town) is some(by_id) { by_id.get(id) } else { (try @towns.get(town)).street(id) }
}

spec fn Draft.is_finished_as(self, town: Town) -> Bool {
  identical(@town_label(town.id), some(town.label))
    and every id: Text { identical(@street(town.id, id), town.street(id)) }
}
