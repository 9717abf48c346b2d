// What a crash can leave of a line in the log. A listing skips such a line and a writer adds to it,
// so anything else that passes for one is either a lost fill or a spoiled file.
//
// A kill leaves the start of what was being written. A power cut can also leave zeros in place of
// any of its sectors. What was being written is one entry, and then a mark for each later writer.

import ./log_spec

// It has no quotes, so it can't complete the JSON that it follows.
pub const unfinished_mark = `{unfinished}`

// In an entry, `*` is the inside of a string and `#` is a number.
const entry_start = `{"date":"`

const entry_shape = `{"date":"*","serial":"*","planned_oxygen":#,"analyzed_oxygen":#,"pressure":#,`
  + `"filled_by":"*"}`

const number_bytes = ascii_set("0123456789.")
const sector_size = 512

// Zeros don't show how many entries they replaced. A whole block of them is far likelier to have
// been thirty fills than one with a name of 4,000 letters, so it's reported.
const block_size = 4096

// `content` is a line without the spaces around it, and `is_ended` says whether it had a newline.
pub fn is_torn(content: [u8], is_ended: Bool) -> Bool {
  claim if result { log_spec.hides_little(content) }

  zero_count = content.count(byte => byte == 0)

  // The newline is written last, so a line that has it is whole unless some of it was lost.
  if (is_ended and zero_count == 0) or zero_count >= block_size { return false }

  // JSON escapes control characters and the quotes in a name, so an entry has just one start.
  if content.any(byte => 0 < byte < ' ') { return false }
  if content.size > 0 and content[1..].contains(entry_start) { return false }

  entry = without_marks(content)
  is_unfinished_entry(entry.cut(0).0)
    and has_only_whole_sectors_lost(entry)
    and has_only_name_after_lost_sector(entry)
}

// Whether the line has nothing of an entry in it.
pub fn has_no_entry(content: [u8]) -> Bool {
  claim if result { log_spec.has_only_mark_bytes(content) }

  without_marks(content).is_empty()
}

// Removes the zeros, marks and pieces of marks from the end of a line.
fn without_marks(content: [u8]) -> [u8] {
  claim result.size <= content.size and log_spec.has_only_mark_bytes(content[result.size..])

  var rest = content
  while ends_in_mark(rest) {
    decreases rest.size

    rest = rest[..rest.size - 1]
  }

  rest
}

fn ends_in_mark(bytes: [u8]) -> Bool {
  claim if result {
    bytes.size > 0 and log_spec.is_mark_byte(bytes[bytes.size - 1])
  }

  match bytes.last_items(2) {
    [0 | '{'] | [_, 0 | '{'] => true
    [0, last] => unfinished_mark.bytes.has(last)
    [_, _] => unfinished_mark.bytes.contains(bytes.last_items(2))
    else => false
  }
}

// Whether the bytes are how an entry starts, and stop short of its end.
fn is_unfinished_entry(bytes: [u8]) -> Bool {
  var rest = bytes
  for expected in entry_shape.bytes {
    if rest.is_empty() { return true }
    match expected {
      '*' => rest = rest[string_size(rest)..]
      '#' => rest = rest.trim_start_chars(number_bytes)
      else => if rest[0] == expected { rest = rest[1..] } else { return false }
    }
  }

  false
}

// Counts the bytes before the quote that closes a JSON string, or all of them if none does.
fn string_size(bytes: [u8]) -> Size {
  var is_escaped = false
  for at, byte in bytes {
    if byte == '"' and not is_escaped { return at }
    is_escaped = byte == '\\' and not is_escaped
  }

  bytes.size
}

// An entry may begin partway through a sector, so the zeros at its start can be any number.
fn has_only_whole_sectors_lost(entry: [u8]) -> Bool {
  entry.trim_start_chars("\u{0}")
    .chunks_by(byte => byte == 0)
    .all(run => not run.has(0) or run.size >= sector_size)
}

// A lost sector reaches well into an entry's last field. If other fields follow it, it's far
// likelier to have been four fills than a serial of 400 letters.
fn has_only_name_after_lost_sector(entry: [u8]) -> Bool {
  rest = entry.cut_bytes("\u{0}".repeat(sector_size)).1 else return true

  // A piece may start with a byte whose backslash was lost.
  rest.split(0).all(piece => is_rest_of_name(piece) or is_rest_of_name(piece[1..]))
}

fn is_rest_of_name(bytes: [u8]) -> Bool { `"}`.bytes.starts_with(bytes[string_size(bytes)..]) }
