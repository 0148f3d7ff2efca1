// Rules that compare two calls of the package.

import ./recount {
  Outcome, Problem, has_the_same_correction, has_the_same_entry, repair, repair_dump,
}
import ./rows { find_values }
import ./search { more_steps_find_the_same }
import ./skip { is_skipped, not_skipped }

type Answer = returned(Outcome) | failed(Problem)

fn answer(text: [u8], budget: Size) -> Answer {
  :returned(repair(text, budget) catch problem { return :failed(problem) })
}

// A budget gives either :out_of_budget, or the answer that every larger budget gives.
pub fn a_larger_budget_changes_nothing(text: [u8], small: Size, large: Size) -> ProofOnly<Bool> {
  require small <= large
  claim result

  first = answer(text, small)
  second = answer(text, large)
  proof more_steps_find_the_same(text, small, large)
  proof_only(first is :returned(:out_of_budget(_)) or identical(first, second))
}

// A value that `other` doesn't skip gets every entry and correction that it gets with `one`. So if
// neither skips it, it gets the same with both.
pub fn skipping_changes_no_other_value(
  dump: [u8],
  budget: Size,
  one: [[u8]],
  other: [[u8]],
  at: Size,
) -> ProofOnly<Bool> {
  claim if succeeds { result }

  places = find_values(dump)
  place = places.get(at) else return proof_only(true)
  first = repair_dump(dump, budget, one)
  second = repair_dump(dump, budget, other)
  spec is_kept = not is_skipped(place.table, dump, other)
  spec kept = not_skipped(places, dump, other)
  prove if is_kept { kept.has(place) }
  prove every entry in first.entries {
    if is_kept and entry.offset == place.literal.start {
      any same in second.entries { identical(same, entry) }
    }
  } by {
    has_the_same_entry(dump, budget, places, place, entry, second)
  }

  prove every each in first.corrections {
    if is_kept and place.literal.start <= each.start < place.literal.end {
      second.corrections.has(each)
    }
  } by {
    has_the_same_correction(dump, budget, places, place, each, second)
  }

  proof_only(
    not is_kept
      or ((every entry in first.entries {
        if entry.offset == place.literal.start {
          any same in second.entries { identical(same, entry) }
        }
      })
        and every each in first.corrections {
          if place.literal.start <= each.start < place.literal.end { second.corrections.has(each) }
        })
  )
}
