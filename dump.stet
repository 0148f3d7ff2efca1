// Repairs each value in a MySQL dump.

part of recount

import ./lexeme
import ./literal { as_written, content_of }
import ./rows { find_values }

pub type Unclosed = lexeme.Unclosed
pub type Enclosure = lexeme.Enclosure

// `dump` is the given dump with `corrections` made, and their places are those in the given one.
// Each value is either counted in `valid`, or has an entry. Both lists are in the dump's order.
pub data DumpRepair {
  dump: List<u8>,
  corrections: List<Correction>,
  valid: Size,
  entries: List<DumpEntry>,
}

// `offset` and `line` are those of the value's opening quote. `table` and `first_field` are
// borrowed from the given dump, since any number of entries may share a long one.
pub data DumpEntry { offset: Size, line: Size, table: [u8], first_field: [u8], verdict: Verdict }

// These mean what they do in Outcome and Problem. A reading is of the value's unescaped content,
// and so are the places of its corrections.
pub type Verdict =
  | repaired
  | ambiguous(Reading, Reading)
  | doubtful(Reading)  // It may also be sure, but correct a count that's written with a backslash.
  | tied(Reading, Reading)
  | out_of_budget(Reading?)
  | unrepairable
  | too_deep

// Gives each value in the dump's rows to `repair`, with the whole budget, and rewrites the counts
// of those that are repaired. Every other byte stays as it is.
pub fn repair_dump(dump: [u8], budget: Size = default_budget) -> DumpRepair fails Unclosed {
  var corrections = List<Correction>(), valid = 0, entries = List<DumpEntry>()
  var line = 1, counted_to = 0
  for place in find_values(dump) {
    offset = place.literal.start
    line += dump[counted_to..offset].count(byte => byte == '\n')
    counted_to = offset
    (verdict, changes) = repair_literal(dump[offset..place.literal.end], budget) else {
      valid += 1
      continue
    }

    for each in changes {
      corrections.push(Correction { ..each, start: offset + each.start, end: offset + each.end })
    }

    entries.push(DumpEntry {
      offset,
      line,
      table: dump[place.table.start..place.table.end],
      first_field: dump[place.first_field.start..place.first_field.end],
      verdict,
    })
  }

  DumpRepair { dump: corrected(dump, corrections), corrections, valid, entries }
}

// Returns the verdict and the corrections to make to the literal, or none if its content is valid.
fn repair_literal(literal: [u8], budget: Size) -> (Verdict, List<Correction>)? {
  outcome = repair(content_of(literal), budget) catch problem {
    return match problem {
      :unrepairable => (:unrepairable, [])
      :too_deep => (:too_deep, [])
      :malformed(_) => panic("only parsing fails with :malformed")
    }
  }

  match take outcome {
    :valid(_) => none
    :repaired(reading) => {
      changes = as_written(literal, reading.corrections) else return (:doubtful(reading), [])
      if content_of(corrected(literal, changes)) != reading.text {
        panic("the corrected literal doesn't hold the repaired text")
      }

      (:repaired, changes)
    }
    :ambiguous(first, other) => (:ambiguous(first, other), [])
    :doubtful(reading) => (:doubtful(reading), [])
    :tied(one, other) => (:tied(one, other), [])
    :out_of_budget(best) => (:out_of_budget(best), [])
  }
}
