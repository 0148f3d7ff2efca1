// Lemmas about `repair_dump`. The first two say that adding a value keeps what held before, and the
// rest compare calls that skip different tables.

part of recount

proof fn stays_dealt_with(
  dump: [u8],
  place: Place,
  budget: Size,
  earlier: [DumpEntry],
  listed: [Correction],
  entries: [DumpEntry],
  corrections: [Correction],
) {
  require earlier.size <= entries.size and identical(entries[..earlier.size], earlier)
  require listed.is_prefix_of(corrections)
  require is_dealt_with(dump, place, budget, earlier, listed)
  claim is_dealt_with(dump, place, budget, entries, corrections)
}

proof fn one_more_value(
  corrections: [Correction],
  added: [Correction],
  places: [Place],
  at: Int,
  earlier: [DumpEntry],
  entries: [DumpEntry],
) {
  require 0 <= at < places.size
  require entries.size == earlier.size + 1 and identical(entries[..earlier.size], earlier)
  require every each in corrections { is_in_repaired(each, places, earlier) }
  require entries[earlier.size].offset == places[at].literal.start
  require added.is_empty() or entries[earlier.size].verdict is :repaired
  require every each in added {
    places[at].literal.start < each.start and each.end < places[at].literal.end
  }

  claim every each in corrections + added { is_in_repaired(each, places, entries) }
}

proof fn only_value_there(dump: [u8], places: [Place], place: Place) {
  require are_in_order_in(dump, places) and places.has(place)
  claim every other in places {
    other == place
      or other.literal.end <= place.literal.start
      or place.literal.end <= other.literal.start
  }
}

internal proof fn has_the_same_entry(
  dump: [u8],
  budget: Size,
  places: [Place],
  place: Place,
  entry: DumpEntry,
  answer: DumpRepair,
) {
  require are_in_order_in(dump, places) and places.has(place)
  require entry.offset == place.literal.start
  require any each in places { entry.is_about(dump, each, budget) }
  require every other in answer.entries {
    any each in places { other.is_about(dump, each, budget) }
  }

  require is_dealt_with(dump, place, budget, answer.entries, answer.corrections)
  claim any same in answer.entries { identical(same, entry) }

  only_value_there(dump, places, place)
}

internal proof fn has_the_same_correction(
  dump: [u8],
  budget: Size,
  places: [Place],
  place: Place,
  correction: Correction,
  answer: DumpRepair,
) {
  require are_in_order_in(dump, places) and places.has(place)
  require place.literal.start <= correction.start < place.literal.end
  require any each in places { is_change_to(correction, dump, each, budget) }
  require is_dealt_with(dump, place, budget, answer.entries, answer.corrections)
  claim answer.corrections.has(correction)
}
