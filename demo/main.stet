// Repairs the serialized text on standard input. It writes the result to standard output only if
// it's sure of it, and otherwise says why not and exits with 1. With --dump, it repairs a MySQL
// dump instead, and copies the rows of each table that's named by --skip NAME.

import io
import recount { DumpEntry, Reading, Verdict }

type Misuse = unknown_argument(Text) | skip_without_name | skip_without_dump

Misuse is Shown {
  fn text(self) -> LogLine {
    match self {
      :unknown_argument(argument) => "unknown argument {argument}"
      :skip_without_name => "--skip needs a table's name after it"
      :skip_without_dump => "--skip needs --dump"
    }
  }
}

fn is_flag(argument: Str) -> Bool { argument is "--dump" | "--skip" }

// A flag isn't taken for a name, so that a forgotten one is noticed.
fn tables_to_skip() -> List<List<u8>> fails Misuse {
  arguments = Env.args()
  for at, argument in arguments {
    is_after_skip = at > 0 and arguments[at - 1] == "--skip"
    if not (is_flag(argument) or is_after_skip) { fail :unknown_argument(copy Str(argument)) }
  }

  var names = List<List<u8>>()
  for at, argument in arguments {
    if argument != "--skip" { continue }
    name = arguments.get(at + 1) else fail :skip_without_name
    if is_flag(name) { fail :skip_without_name }
    if not arguments.has("--dump") { fail :skip_without_dump }
    names.push(name.exact_bytes())
  }

  names
}

fn write(reading: Reading) {
  for each in reading.corrections {
    Log.line("byte {each.start}: {each.kind.name} {each.stated} is now {each.actual}")
  }

  io.write_stdout(reading.text)
}

table damage(verdict: Verdict) -> Str? {
  :repaired         => none
  :ambiguous(_, _)  => "ambiguous"
  :doubtful(_)      => "doubtful"
  :tied(_, _)       => "tied"
  :out_of_budget(_) => "out_of_budget"
  :unrepairable     => "unrepairable"
  :too_deep         => "too_deep"
}

// The log cuts a text at 1,000 bytes, and marks the cut. Converting all of a long one for each
// value in its row would take quadratic time.
fn for_log(written: [u8]) -> Text { written.first_items(1_001).utf8_lossy() }

fn log_damage(entry: DumpEntry, why: Str) {
  (table, field) = (for_log(entry.table), for_log(entry.first_field))
  Log.line("line {entry.line}, byte {entry.offset}, table {table}, first field {field}: {why}")
}

// Returns how many values are left damaged.
fn write_repaired_dump(skip: [[u8]]) -> Size {
  // A dump that's refused, or in which something is never closed, isn't written.
  claim before io.write_stdout(_) { recount.repair_dump returned _ }

  dump = io.read_stdin()
  answer = recount.repair_dump(dump, skip: skip)
  io.write_stdout(answer.dump)

  var left = 0
  for entry in answer.entries {
    if damage(entry.verdict) is some(why) {
      log_damage(entry, why)
      left += 1
    }
  }

  Log.line("{answer.valid} valid, {answer.entries.size - left} repaired, {left} left")
  left
}

fn main() -> u8 {
  claim never uses Stdout except [io.write_stdout]
  claim never uses Stdin except [io.read_stdin]

  // A command that's refused waits for no input, and writes no output.
  claim if tables_to_skip failed _ {
    succeeds and result == 2 and io.read_stdin never called and io.write_stdout never called
  }

  skip = tables_to_skip() catch misuse {
    Log.line("{misuse}")
    if misuse is :unknown_argument(_) {
      Log.line("usage: demo [--dump [--skip NAME]...] < INPUT > OUTPUT")
    }

    return 2
  }

  if Env.args().has("--dump") {
    // A failure to read or write is caught too, since exit code 1 says that the dump is whole.
    left = write_repaired_dump(skip.map(name => name[..])) catch problem {
      Log.line("{problem}")
      return 2
    }

    return if left == 0 { 0 } else { 1 }
  }

  match recount.repair(io.read_stdin()) {
    :valid(reading) | :repaired(reading) => {
      write(reading)
      return 0
    }
    :ambiguous(_, _) => Log.line("the text can be read in more than one way")
    :doubtful(_) => Log.line("the best reading is doubtful")
    :tied(one, _) => Log.line("several readings tie, at {one.corrections.size} counts changed")
    :out_of_budget(_) => Log.line("the search ran out of steps")
  }

  1
}
