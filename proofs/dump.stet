// Lemmas for the loop in `repair_dump`, which say that adding a value keeps what held before.

part of recount

proof fn stays_dealt_with(
  dump: [u8],
  place: Place,
  budget: Size,
  earlier: [DumpEntry],
  listed: [Correction],
  entries: [DumpEntry],
  corrections: [Correction],
) {
  require earlier.size <= entries.size and identical(entries[..earlier.size], earlier)
  require listed.is_prefix_of(corrections)
  require is_dealt_with(dump, place, budget, earlier, listed)
  claim is_dealt_with(dump, place, budget, entries, corrections)
}

proof fn one_more_value(
  corrections: [Correction],
  added: [Correction],
  places: [Place],
  at: Int,
  earlier: [DumpEntry],
  entries: [DumpEntry],
) {
  require 0 <= at < places.size
  require entries.size == earlier.size + 1 and identical(entries[..earlier.size], earlier)
  require every each in corrections { is_in_repaired(each, places, earlier) }
  require entries[earlier.size].offset == places[at].literal.start
  require added.is_empty() or entries[earlier.size].verdict is :repaired
  require every each in added {
    places[at].literal.start < each.start and each.end < places[at].literal.end
  }

  claim every each in corrections + added { is_in_repaired(each, places, entries) }
}
