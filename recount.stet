// Reads text in PHP's serialize format, and repairs it when its counts have gone stale.

pub module

import ./strict
import ./value

pub type Value = value.Value
pub type Entry = value.Entry
pub type Problem = strict.Problem

// Parses text whose counts are all right, and repairs nothing.
pub fn parse(text: [u8]) -> Value fails Problem { strict.parse(text) }
