// Reads text in PHP's serialize format, and repairs it when its counts have gone stale.

pub module

part dump, proofs/dump

import ./audit { are_read_as_counts }
import ./correction {
  are_in_openings, are_of_counts, corrected, differs_only_by, keep_list_sizes, without_digits,
}
import ./grammar { spells }
import ./search { Findings, Graph, search }
import ./stale_length { leave_a_length_unread }
import ./strict
import ./token
import ./value

pub type Value = value.Value
pub type Entry = value.Entry
pub type Correction = correction.Correction
pub type CountKind = token.CountKind
pub type Problem = strict.Problem

// One way to read the input. `text` is the input with `corrections` made, and parses to `value`.
pub data Reading { value: Value, text: List<u8>, corrections: List<Correction> }

pub type Outcome =
  | valid(Reading)     // The input needed no repair.
  | repaired(Reading)  // This is the only reading without doubts, and no length in it looks stale.
  // Both readings are without doubts, and there may be more that are. The first has the fewest
  // corrections, but the text can't tell which was meant.
  | ambiguous(Reading, Reading)
  // This is the best reading, but it changes a list's size, leaves what looks like a value unread
  // inside a stale string, or leaves alone a string that holds a length which doesn't fit. The
  // damage may be more than it corrects.
  | doubtful(Reading)
  | tied(Reading, Reading)   // These are equally good, and there may be more that are.
  | out_of_budget(Reading?)  // This is the best so far, if there's one that isn't too deep.

// A step reads one token, or tries one ending of a string.
pub const default_budget = 1_000_000

// Parses text whose counts are all right, and repairs nothing.
pub fn parse(text: [u8]) -> Value fails Problem {
  claim if succeeds { spells(text, result) }
  claim every expected: Value {
    if spells(text, expected) { succeeds or fails :too_deep }
  }

  strict.parse(text)
}

// Parses the text strictly, and if that fails, searches for its best reading, in at most `budget`
// steps. Fails with :unrepairable if no change to its counts would make it valid.
pub fn repair(text: [u8], budget: Size = default_budget) -> Outcome fails Problem {
  claim (succeeds and result is :valid(_)) == is_valid(text)
  claim if succeeds and result is :valid(reading) {
    reading.text == text and reading.corrections.is_empty()
  }

  claim every expected: Value {
    if spells(text, expected) { (succeeds and result is :valid(_)) or fails :too_deep }
  }

  claim if succeeds { every_reading_is_faithful(text, result) }

  // It says that the budget ran out just when the search did, and the search had spent all of it.
  claim Graph.expand.calls.size <= budget
  claim (succeeds and result is :out_of_budget(_)) == (Graph.explore returned false)
  claim if succeeds and result is :out_of_budget(_) { Graph.expand.calls.size == budget }

  // Any other verdict on a damaged text is that of a finished search.
  claim if succeeds and result is not :valid(_) { Graph.explore called }
  claim every Graph.explore(graph, _) returned is_complete {
    not is_complete
      or if succeeds {
        is_verdict_on(text, graph, result)
      } else {
        if graph.has_reading() { fails :too_deep } else { fails :unrepairable }
      }
  }

  // No entry is lost or gained by a list without a warning.
  claim if succeeds and result is :repaired(reading) { keep_list_sizes(reading.corrections) }

  claim if succeeds and result is :tied(one, other) | :ambiguous(one, other) {
    one.text != other.text
  }

  claim if succeeds and result is :tied(one, other) {
    one.corrections.size == other.corrections.size
  }

  claim if succeeds and result is :ambiguous(first, other) {
    first.corrections.size < other.corrections.size
      and keep_list_sizes(first.corrections)
      and keep_list_sizes(other.corrections)
  }

  parsed = parse(text) catch :malformed(_) { return outcome_of(text, search(text, budget)) }
  :valid(Reading { value: parsed, text, corrections: [] })
}

fn is_valid(text: [u8]) -> Bool {
  _ = parse(text) catch _ { return false }
  true
}

spec fn parses_to(text: [u8], expected: Value) -> Bool {
  identical(parse(text) catch _ { return false }, expected)
}

spec fn is_faithful(text: [u8], reading: Reading) -> Bool {
  are_of_counts(text, reading.corrections)
    and are_in_openings(text, reading.corrections)
    and differs_only_by(text, reading.text, reading.corrections)
    and without_digits(reading.text) == without_digits(text)
    and parses_to(reading.text, reading.value)
    and spells(reading.text, reading.value)
    and (reading.corrections.is_empty() or are_read_as_counts(reading.text, reading.corrections))
}

spec fn every_reading_is_faithful(text: [u8], outcome: Outcome) -> Bool {
  match outcome {
    :valid(reading) | :repaired(reading) | :doubtful(reading) | :out_of_budget(some(reading)) =>
      is_faithful(text, reading)
    :ambiguous(one, other) | :tied(one, other) =>
      is_faithful(text, one) and is_faithful(text, other)
    :out_of_budget(none) => true
  }
}

// Says that this is the outcome for what a finished search has found.
spec fn is_verdict_on(text: [u8], graph: Graph, outcome: Outcome) -> Bool {
  is_sole_reading = graph.doubts() == 0 and not graph.has_rival() and not graph.has_tie()
  graph.has_reading() and match outcome {
    :repaired(reading) => is_sole_reading
      and not leave_a_length_unread(text, reading.corrections)
      and not graph.keeps_misfit()
    :ambiguous(_, _) => graph.doubts() == 0 and graph.has_rival() and not graph.has_tie()
    :doubtful(reading) => (graph.doubts() > 0 and not graph.has_tie())
      or (is_sole_reading
        and (leave_a_length_unread(text, reading.corrections) or graph.keeps_misfit()))
    :tied(_, _) => graph.has_tie()
    :valid(_) | :out_of_budget(_) => false
  }
}

fn outcome_of(text: [u8], findings: Findings) -> Outcome fails Problem {
  proved require findings.are_in_openings_of(text)
  claim if succeeds { (result is :out_of_budget(_)) == not findings.is_complete }
  claim if succeeds and result is :repaired(_) | :doubtful(_) { findings.rival is none }
  claim if succeeds and result is :repaired(_) { findings.doubts == 0 }

  // A warning changes no reading.
  claim if succeeds and result is :repaired(reading) | :doubtful(reading) {
    findings.best == reading.corrections
  }

  claim if fails { findings.is_complete }
  claim if fails {
    if findings.best is none { fails :unrepairable } else { fails :too_deep }
  }

  if not findings.is_complete { return :out_of_budget(best_so_far(text, findings)) }
  corrections = findings.best else fail :unrepairable
  best = reading_of(text, corrections)
  if findings.rival is some(rival) {
    other = reading_of(text, rival)
    if other.text == best.text { panic("the search found the same reading twice") }
    return if rival.size == corrections.size { :tied(best, other) } else { :ambiguous(best, other) }
  }

  if findings.doubts > 0 or findings.keeps_misfit or leave_a_length_unread(text, corrections) {
    return :doubtful(best)
  }

  :repaired(best)
}

// One that's too deep is left out, and isn't a failure, since more steps might find a better one.
fn best_so_far(text: [u8], findings: Findings) -> Reading? {
  proved require findings.are_in_openings_of(text)

  reading_of(text, try findings.best) catch _ { return none }
}

// The search only proposes corrections. The value comes from parsing the corrected text strictly.
fn reading_of(text: [u8], corrections: [Correction]) -> Reading fails Problem {
  proved require are_in_openings(text, corrections)
  claim if succeeds { is_faithful(text, result) }
  claim if succeeds { result.corrections == corrections } else { fails :too_deep }

  repaired = corrected(text, corrections)
  if not are_read_as_counts(repaired, corrections) {
    panic("the search corrected what isn't a count")
  }

  parsed = parse(repaired) catch :malformed(_) { panic("the search's corrections left it invalid") }
  Reading { value: parsed, text: repaired, corrections }
}
