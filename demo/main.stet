// Repairs the serialized text on standard input. It writes the result to standard output only if
// it's sure of it, and otherwise says why not and exits with 1. With --dump, it repairs a MySQL
// dump instead, and copies the rows of each table that's named by --skip NAME.

import io
import recount { DumpEntry, Reading, Verdict }

// A dump comes with the names of the tables to skip.
type Command = text | dump(List<List<u8>>)

type Misuse = unknown_argument(Text) | skip_without_name | skip_without_dump

Misuse is Shown {
  fn text(self) -> LogLine {
    match self {
      :unknown_argument(argument) => "unknown argument {argument}"
      :skip_without_name => "--skip needs a table's name after it"
      :skip_without_dump => "--skip needs --dump"
    }
  }
}

fn read_command() -> Command fails Misuse {
  var is_dump = false, is_after_skip = false
  var names = List<List<u8>?>()  // Each --skip has an item, which is none until its name is read.
  for argument in Env.args() {
    // A flag isn't taken for a name, so that a forgotten one is noticed.
    if argument == "--dump" {
      is_dump = true
    } else if argument == "--skip" {
      names.push(none)
    } else if is_after_skip {
      names[names.size - 1] = argument.exact_bytes()
    } else {
      fail :unknown_argument(copy Str(argument))
    }

    is_after_skip = argument == "--skip"
  }

  if is_dump {
    return :dump(names.map(name => name else fail Misuse.skip_without_name))
  }

  match names {
    [] => :text
    [none, ..] => fail :skip_without_name
    [some(_), ..] => fail :skip_without_dump
  }
}

fn log_corrections(reading: Reading) {
  for each in reading.corrections {
    Log.line("byte {each.start}: {each.kind.name} {each.stated} is now {each.actual}")
  }
}

// Returns the exit code.
fn run_on_text() -> u8 {
  match recount.repair(io.read_stdin()) {
    :valid(reading) | :repaired(reading) => {
      log_corrections(reading)
      io.write_stdout(reading.text)
      return 0
    }
    :ambiguous(_, _) => Log.line("the text can be read in more than one way")
    :doubtful(_) => Log.line("the best reading is doubtful")
    :tied(one, _) => Log.line("several readings tie, at {one.corrections.size} counts changed")
    :out_of_budget(_) => Log.line("the search ran out of steps")
  }

  1
}

table why_left_damaged(verdict: Verdict) -> Str? {
  :repaired         => none
  :ambiguous(_, _)  => "ambiguous"
  :doubtful(_)      => "doubtful"
  :tied(_, _)       => "tied"
  :out_of_budget(_) => "out_of_budget"
  :unrepairable     => "unrepairable"
  :too_deep         => "too_deep"
}

// The log cuts a text at 1,000 bytes, and marks the cut. Converting all of a long one for each
// value in its row would take quadratic time.
fn for_log(written: [u8]) -> Text { written.first_items(1_001).utf8_lossy() }

fn log_damage(entry: DumpEntry, why: Str) {
  (table, field) = (for_log(entry.table), for_log(entry.first_field))
  Log.line("line {entry.line}, byte {entry.offset}, table {table}, first field {field}: {why}")
}

// Returns the exit code.
fn run_on_dump(skip: [[u8]]) -> u8 {
  // A dump that's refused, or in which something is never closed, isn't written.
  claim before io.write_stdout(_) { recount.repair_dump returned _ }

  dump = io.read_stdin()
  answer = recount.repair_dump(dump, skip: skip)
  io.write_stdout(answer.dump)

  var left = 0
  for entry in answer.entries {
    if why_left_damaged(entry.verdict) is some(why) {
      log_damage(entry, why)
      left += 1
    }
  }

  Log.line("{answer.valid} valid, {answer.entries.size - left} repaired, {left} left")
  if left == 0 { 0 } else { 1 }
}

fn main() -> u8 {
  claim never uses Stdout except [io.write_stdout]
  claim never uses Stdin except [io.read_stdin]

  // A command that's refused waits for no input, and writes no output.
  claim if read_command failed _ {
    succeeds and result == 2 and io.read_stdin never called and io.write_stdout never called
  }

  command = read_command() catch misuse {
    Log.line("{misuse}")
    if misuse is :unknown_argument(_) {
      Log.line("usage: demo [--dump [--skip NAME]...] < INPUT > OUTPUT")
    }

    return 2
  }

  match command {
    :text => run_on_text()
    // A failure to read or write is caught too, since exit code 1 says that the dump is whole.
    :dump(skip) => run_on_dump(skip.map(name => name[..])) catch problem {
      Log.line("{problem}")
      2
    }
  }
}
