// Repairs each value in a MySQL dump.

part of recount

import ./lexeme
import ./literal { as_written, content_of, is_quoted }
import ./refusal
import ./rows { Place, are_in_order_in, find_values }
import ./skip { not_skipped, values_to_repair }

pub type Unclosed = lexeme.Unclosed
pub type Enclosure = lexeme.Enclosure
pub type Refused = refusal.Refused
pub type Encoding = refusal.Encoding
pub type CharacterSet = refusal.CharacterSet

// `dump` is the given dump with `corrections` made, and their places are those in the given one.
// Each value is either counted in `valid`, or has an entry. Both lists are in the dump's order.
pub data DumpRepair {
  dump: List<u8>,
  corrections: List<Correction>,
  valid: Size,
  entries: List<DumpEntry>,
}

// `offset` and `line` are those of the value's opening quote. `table` and `first_field` are
// borrowed from the given dump, since any number of entries may share a long one.
pub data DumpEntry { offset: Size, line: Size, table: [u8], first_field: [u8], verdict: Verdict }

// These mean what they do in Outcome and Problem. A reading is of the value's unescaped content,
// and so are the places of its corrections.
pub type Verdict =
  | repaired
  | ambiguous(Reading, Reading)
  | doubtful(Reading)  // This is also given if a count to be corrected has a backslash in it.
  | tied(Reading, Reading)
  | out_of_budget(Reading?)
  | unrepairable
  | too_deep

// Gives each value in the dump's rows to `repair`, with the whole budget, and rewrites the counts
// of those that are repaired. Every other byte stays as it is. A table holds no values if `skip`
// has the last part of its name, without backticks or quotes.
pub fn repair_dump(dump: [u8], budget: Size = default_budget, skip: [[u8]] = []) -> DumpRepair
    fails Refused | Unclosed {
  claim if succeeds {
    are_of_counts(dump, result.corrections)
      and differs_only_by(dump, result.dump, result.corrections)
      and without_digits(result.dump) == without_digits(dump)
      and keep_list_sizes(result.corrections)
  }

  // Just the dumps that begin as gzip or UTF-16 do are refused as that, whatever else they hold.
  claim dump.starts_with([0x1f, 0x8b]) == (fails Refused { what: :gzip, offset: 0 })
  claim (dump.starts_with([0xff, 0xfe]) or dump.starts_with([0xfe, 0xff]))
    == (fails Refused { what: :utf16, offset: 0 })

  // No value stops the others, and skipping a table doesn't cause, hide or change a failure.
  claim succeeds == find_values(dump) returns _
  claim if fails Refused(refusal) { find_values(dump) fails Refused(same) and same == refusal }
  claim if fails Unclosed(open) { find_values(dump) fails Unclosed(same) and same == open }

  // The values that are changed, counted or reported are just those whose tables aren't skipped.
  claim if succeeds and find_values(dump) returns found {
    result.accounts_for(dump, not_skipped(found, dump, skip), budget)
  }

  var answer = repair_values(dump, values_to_repair(dump, skip), budget)
  answer.dump = corrected(dump, answer.corrections)
  answer
}

// Gives all of the answer but its dump, which is made once `places` has been freed.
fn repair_values(dump: [u8], places: [Place], budget: Size) -> DumpRepair {
  proved require are_in_order_in(dump, places)
  claim result.accounts_for(dump, places, budget) and keep_list_sizes(result.corrections)

  var answer = DumpRepair { dump: [], corrections: [], valid: 0, entries: [] }
  var line = 1, counted_to = 0
  for done, place in places {
    invariant answer.accounts_for(dump, places[..done], budget)
    invariant keep_list_sizes(answer.corrections)
    invariant counted_to == if done == 0 { 0 } else { places[done - 1].literal.start }
    invariant line == 1 + dump[..counted_to].count(byte => byte == '\n')

    spec before = answer
    offset = place.literal.start
    line += dump[counted_to..offset].count(byte => byte == '\n')
    counted_to = offset
    if repair_literal(place.literal.text_in(dump), budget) is some((verdict, changes)) {
      table = place.table.span.text_in(dump)
      first_field = place.first_field.text_in(dump)
      answer.entries.push(DumpEntry { offset, line, table, first_field, verdict })
      answer.corrections.append(moved_by(changes, offset))
      proof one_more_entry(dump, places, done, budget, before, answer)
    } else {
      answer.valid += 1
      proof one_more_valid(dump, places, done, budget, before, answer)
    }
  }

  answer
}

fn moved_by(corrections: [Correction], offset: Size) -> List<Correction> {
  claim are_moved(result, corrections, offset)

  corrections.map(each => Correction { ..each, start: offset + each.start, end: offset + each.end })
}

// Returns the verdict and the corrections to make to the literal, or none if its content is valid.
fn repair_literal(literal: [u8], budget: Size) -> (Verdict, List<Correction>)? {
  proved require is_quoted(literal)
  claim (result is none) == is_valid(content_of(literal))
  claim if result is some((:repaired, changes)) {
    repair(content_of(literal), budget) is :repaired(reading)
      and is_quoted(corrected(literal, changes))
      and content_of(corrected(literal, changes)) == reading.text
  }

  claim if result is some((verdict, changes)) {
    is_verdict_alone(literal, budget, verdict)
      and (verdict is :repaired or changes.is_empty())
      and are_of_counts(literal, changes)
      and keep_list_sizes(changes)
  }

  outcome = repair(content_of(literal), budget) catch problem {
    return match problem {
      :unrepairable => (:unrepairable, [])
      :too_deep => (:too_deep, [])
      :malformed(_) => panic("only parsing fails with :malformed")
    }
  }

  match take outcome {
    :valid(_) => none
    :repaired(reading) => {
      changes = as_written(literal, reading.corrections) else return (:doubtful(reading), [])
      if content_of(corrected(literal, changes)) != reading.text {
        panic("the corrected literal doesn't hold the repaired text")
      }

      (:repaired, changes)
    }
    :ambiguous(first, other) => (:ambiguous(first, other), [])
    :doubtful(reading) => (:doubtful(reading), [])
    :tied(one, other) => (:tied(one, other), [])
    :out_of_budget(best) => (:out_of_budget(best), [])
  }
}

// Says that the entries, the corrections and the count of valid values are those of just these
// values. The first two lines say that no value is left out, and the rest that nothing is added.
spec fn DumpRepair.accounts_for(self, dump: [u8], places: [Place], budget: Size) -> Bool {
  @valid + @entries.size == places.size
    and (every place in places { @deals_with(dump, place, budget) })
    and (every entry in @entries {
      any place in places { entry.is_about(dump, place, budget) }
    })
    and (every i in 1..@entries.size { @entries[i - 1].offset < @entries[i].offset })
    and every each in @corrections {
      any place in places {
        is_change_to(each, dump, place, budget) and @says_repaired(place)
      }
    }
}

// What the value's literal gets alone. It's none for a valid value, and for a place that holds no
// literal, which `find_values` never gives.
spec fn answer_at(dump: [u8], place: Place, budget: Size) -> (Verdict, List<Correction>)? {
  literal = try dump.slice(place.literal.start, place.literal.end)
  if literal.size > Size.max_items() or not is_quoted(literal) { return none }
  repair_literal(literal, budget)
}

// Says that the value is valid, or else has an entry, and has all of its corrections listed.
spec fn DumpRepair.deals_with(self, dump: [u8], place: Place, budget: Size) -> Bool {
  (_, changes) = answer_at(dump, place, budget) else return true
  (any entry in @entries { entry.offset == place.literal.start }) and every change in changes {
    any each in @corrections { is_moved(each, change, place.literal.start) }
  }
}

spec fn DumpRepair.says_repaired(self, place: Place) -> Bool {
  any entry in @entries {
    entry.offset == place.literal.start and entry.verdict is :repaired
  }
}

spec fn DumpEntry.is_about(self, dump: [u8], place: Place, budget: Size) -> Bool {
  (verdict, _) = answer_at(dump, place, budget) else return false
  @offset == place.literal.start
    and @line == 1 + dump[..@offset].count(byte => byte == '\n')
    and dump.slice(place.table.span.start, place.table.span.end) == @table
    and dump.slice(place.first_field.start, place.first_field.end) == @first_field
    and identical(@verdict, verdict)
    and is_verdict_alone(dump[@offset..place.literal.end], budget, @verdict)
}

// Says that the correction is inside the value, and is one that its literal gets alone.
spec fn is_change_to(correction: Correction, dump: [u8], place: Place, budget: Size) -> Bool {
  (_, changes) = answer_at(dump, place, budget) else return false
  place.literal.start < correction.start < correction.end < place.literal.end
    and any change in changes { is_moved(correction, change, place.literal.start) }
}

spec fn is_moved(moved: Correction, from: Correction, offset: Int) -> Bool {
  moved.start == offset + from.start
    and moved.end == offset + from.end
    and moved == Correction { ..from, start: moved.start, end: moved.end }
}

// Says that this is the answer that the literal's content gets alone, unless that corrects a count
// which is written with a backslash.
spec fn is_verdict_alone(literal: [u8], budget: Size, verdict: Verdict) -> Bool {
  opaque

  if literal.size > Size.max_items() or not is_quoted(literal) { return false }
  outcome = repair(content_of(literal), budget) catch problem {
    return (problem is :unrepairable and verdict is :unrepairable)
      or (problem is :too_deep and verdict is :too_deep)
  }

  if outcome is :repaired(reading) and not are_of_counts(content_of(literal), reading.corrections) {
    return false
  }

  match verdict {
    :repaired => outcome is :repaired(reading)
      and as_written(literal, reading.corrections) is some(changes)
      and are_of_counts(literal, changes)
      and is_quoted(corrected(literal, changes))
      and content_of(corrected(literal, changes)) == reading.text
    :ambiguous(first, other) => identical(outcome, :ambiguous(first, other))
    :doubtful(reading) => identical(outcome, :doubtful(reading))
      or (identical(outcome, :repaired(reading))
        and as_written(literal, reading.corrections) is none)
    :tied(one, other) => identical(outcome, :tied(one, other))
    :out_of_budget(best) => identical(outcome, :out_of_budget(best))
    :unrepairable | :too_deep => false
  }
}
