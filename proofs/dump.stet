// Lemmas about `repair_dump`. The first two say that adding a value keeps what held before, and the
// rest compare calls that skip different tables.

part of recount

spec fn are_moved(moved: [Correction], from: [Correction], offset: Int) -> Bool {
  moved.size == from.size and every i in 0..from.size { is_moved(moved[i], from[i], offset) }
}

proof fn one_more_valid(
  dump: [u8],
  places: [Place],
  at: Int,
  budget: Size,
  before: DumpRepair,
  after: DumpRepair,
) {
  require 0 <= at < places.size and before.accounts_for(dump, places[..at], budget)
  require answer_at(dump, places[at], budget) is none and after.valid == before.valid + 1
  require identical(after.entries, before.entries) and after.corrections == before.corrections
  claim after.accounts_for(dump, places[..at + 1], budget)
}

proof fn one_more_entry(
  dump: [u8],
  places: [Place],
  at: Int,
  budget: Size,
  before: DumpRepair,
  after: DumpRepair,
) {
  require are_in_order_in(dump, places)
  require 0 <= at < places.size and before.accounts_for(dump, places[..at], budget)
  require after.valid == before.valid and after.entries.size == before.entries.size + 1
  require identical(after.entries[..before.entries.size], before.entries)
  require after.entries[before.entries.size].is_about(dump, places[at], budget)
  require before.corrections.is_prefix_of(after.corrections)
  require answer_at(dump, places[at], budget) is some((_, changes))
    and are_moved(after.corrections[before.corrections.size..], changes, places[at].literal.start)
  claim after.accounts_for(dump, places[..at + 1], budget)

  place = places[at]

  // The new entry comes after all the others.
  prove every i in 0..at { places[i].literal.end <= place.literal.start }
  prove every entry in before.entries { entry.offset < place.literal.start }

  // The new corrections are inside its value, and the old ones still have their entries.
  (_, changes) = answer_at(dump, place, budget) else return
  added = after.corrections[before.corrections.size..]
  prove every each in changes {
    0 < each.start < each.end < place.literal.end - place.literal.start
  }

  prove added.is_empty() or after.says_repaired(place)
  prove every each in added { is_change_to(each, dump, place, budget) }
  prove every other in places {
    if before.says_repaired(other) { after.says_repaired(other) }
  }

  prove places[..at + 1] == places[..at] + [place]
  prove after.corrections == before.corrections + added
}

proof fn only_value_there(dump: [u8], places: [Place], place: Place) {
  require are_in_order_in(dump, places) and places.has(place)
  claim every other in places {
    other == place
      or other.literal.end <= place.literal.start
      or place.literal.end <= other.literal.start
  }
}

internal proof fn has_the_same_entry(
  dump: [u8],
  budget: Size,
  places: [Place],
  place: Place,
  entry: DumpEntry,
  answer: DumpRepair,
) {
  require are_in_order_in(dump, places) and places.has(place)
  require entry.offset == place.literal.start
  require any each in places { entry.is_about(dump, each, budget) }
  require every other in answer.entries {
    any each in places { other.is_about(dump, each, budget) }
  }

  require answer.deals_with(dump, place, budget)
  claim any same in answer.entries { identical(same, entry) }

  only_value_there(dump, places, place)
}

internal proof fn has_the_same_correction(
  dump: [u8],
  budget: Size,
  places: [Place],
  place: Place,
  correction: Correction,
  answer: DumpRepair,
) {
  require are_in_order_in(dump, places) and places.has(place)
  require place.literal.start <= correction.start < place.literal.end
  require any each in places { is_change_to(correction, dump, each, budget) }
  require answer.deals_with(dump, place, budget)
  claim answer.corrections.has(correction)
}
