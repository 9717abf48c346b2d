// The fill log's format, which is one JSON object for each fill, on a line of its own.
//
// A crash can leave part of a line at the end. No byte is ever removed, so the next writer puts a
// mark after it, which tells readers that it was never an entry.

import json
import ./rules { Fill }
import ./tears { unfinished_mark }

// A line isn't a fill, and a crash can't explain it.
pub type DamagedLog = at_line(Int) | at_end

pub DamagedLog is Shown {
  fn text(self) -> Text {
    match self {
      :at_line(number) => "line {number} of the fill log isn't a fill"
      :at_end => "the last line of the fill log isn't a fill"
    }
  }
}

type Line = entry(Fill) | blank | unfinished | marked | damaged

// `line` includes its newline, if it has one. A whole entry counts even without that, since an
// editor may have dropped it.
fn classify(line: [u8]) -> Line {
  content = line.trim()
  if content.is_empty() { return :blank }
  if decode(content) is some(fill) { return :entry(fill) }

  is_ended = line.has('\n')
  if is_ended and content.ends_with(unfinished_mark) { return :marked }
  if tears.is_torn(content, is_ended) { :unfinished } else { :damaged }
}

fn decode(content: [u8]) -> Fill? {
  json.decode<Fill>(content) catch _ { none }
}

pub fn line_for(fill: Fill) -> Text {
  claim result.bytes == json.encode(fill).bytes + ['\n']

  json.encode(fill) + "\n"
}

// Returns what to add to the log before another entry can follow it, which is usually nothing.
// `ending` is the whole log, or enough of its end for `has_last_line`.
//
// It fails if that doesn't look like a fill log, so that a wrong path can't spoil another file.
pub fn lead_in(ending: [u8]) -> Text fails DamagedLog {
  match classify(ending[last_line_start(ending)..]) {
    :entry(_) | :blank | :marked => if ending.is_empty() or ending.ends_with("\n") {
      ""
    } else {
      "\n"
    }
    :unfinished => "{unfinished_mark}\n"
    :damaged => fail DamagedLog.at_end
  }
}

// Whether the end of a log reaches back past the start of its last line that isn't blank.
pub fn has_last_line(ending: [u8]) -> Bool { last_line_start(ending) > 0 }

fn last_line_start(ending: [u8]) -> Size {
  claim result <= ending.size

  if ending.trim_end().find_last('\n') is some(newline) { newline + 1 } else { 0 }
}

// Returns one cylinder's fills, in the order that they were logged.
pub fn fills_of(serial: Str, log: [u8]) -> List<Fill> fails DamagedLog {
  claim if succeeds {
    every fill in result { fill.serial == serial }
  }

  var fills = List<Fill>(), rest = log, line_number = 0
  var first_unmarked: Int? = none
  while not rest.is_empty() {
    decreases rest.size

    line_size = min(rest.find_or_end('\n') + 1, rest.size)
    line_number += 1
    match classify(rest[..line_size]) {
      :entry(fill) => {
        // A writer would have marked that line, so it was damaged later and may have been a fill.
        if first_unmarked is some(number) { fail DamagedLog.at_line(number) }
        if fill.serial == serial { fills.push(fill) }
      }
      :blank => {}
      :unfinished => first_unmarked = first_unmarked else line_number
      :marked => first_unmarked = none
      :damaged => fail DamagedLog.at_line(line_number)
    }

    rest = rest[line_size..]
  }

  fills
}
