// Chooses which of a dump's values to repair, by the tables that its user wants skipped.

import ./lexeme { Unclosed }
import ./refusal { Refused }
import ./rows { Place, Table, are_in_order_in, find_values }

// Leaves out the values of the tables that `skip` names. The whole dump is read first, so skipping
// can't change where another table's rows are found, or let a dump through that's cut short.
pub fn values_to_repair(dump: [u8], skip: [[u8]]) -> List<Place> fails Refused | Unclosed {
  claim never panics
  claim terminates
  claim succeeds == find_values(dump) returns _
  claim if fails Refused(refusal) { find_values(dump) fails Refused(same) and same == refusal }
  claim if fails Unclosed(open) { find_values(dump) fails Unclosed(same) and same == open }
  claim if find_values(dump) returns found { succeeds and result == not_skipped(found, dump, skip) }
  claim if succeeds { are_in_order_in(dump, result) }

  var places = find_values(dump)
  if skip.is_empty() { return places }

  names = Set.of(skip.map(name => copy name))
  var table: Table? = none, is_kept = true
  places.retain(place => {
    // `is_kept` remembers the answer for the last table that was looked up.
    invariant if table is some(last) { is_kept == not is_skipped(last, dump, skip) }

    // A name is looked up once for each statement, since many values may share a long one.
    if table != place.table {
      table = place.table
      is_kept = not names.has(place.table.name_in(dump))
    }

    // The answer that's remembered is right for this value too.
    prove is_kept == not is_skipped(place.table, dump, skip)
    is_kept
  })

  places
}

pub spec fn is_skipped(table: Table, dump: [u8], skip: [[u8]]) -> Bool {
  opaque

  dump.size <= Size.max_items()
    and table.is_in(dump)
    and any name in skip { name == table.name_in(dump) }
}

pub spec fn not_skipped(places: [Place], dump: [u8], skip: [[u8]]) -> [Place] {
  places.filter(place => not is_skipped(place.table, dump, skip))
}
