// Repairs the serialized text on standard input. It writes the result to standard output only if
// it's sure of it, and otherwise says why not and exits with 1.

import io
import recount { Reading }

fn write(reading: Reading) {
  for each in reading.corrections {
    Log.line("byte {each.start}: {each.kind.name} {each.stated} is now {each.actual}")
  }

  io.write_stdout(reading.text)
}

fn main() -> u8 {
  match recount.repair(io.read_stdin()) {
    :valid(reading) | :repaired(reading) => {
      write(reading)
      return 0
    }
    :ambiguous(_, _) => Log.line("the text can be read in more than one way")
    :doubtful(_) => Log.line("the best reading is doubtful")
    :tied(one, _) => Log.line("several readings tie, at {one.corrections.size} counts changed")
    :out_of_budget(_) => Log.line("the search ran out of steps")
  }

  1
}
