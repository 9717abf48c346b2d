// The log's format again, for the claims in entries.stet, tears.stet, disk.stet and fills.stet.
// Nothing here runs, and the only code that it relies on is `entries.decode_entry`.

part proofs/log_spec

import ./entries { DamagedLog }
import ./rules { Fill }

// What a file holds after any BOMs at its start.
pub spec fn after_bom(file: [u8]) -> [u8] {
  if file.starts_with([0xef, 0xbb, 0xbf]) { after_bom(file[3..]) } else { file }
}

pub spec fn is_one_entry(added: [u8], line: [u8]) -> Bool {
  added == line or added == "\n".bytes + line or added == "\{unfinished}\n".bytes + line
}

// A proof's lists have no size limit, and code's do.
pub spec fn line_as_fill(line: [u8]) -> Fill? {
  if line.size <= Size.max_items() { entries.decode_entry(line) } else { none }
}

// Every fill that has a line in the log, in order.
pub spec fn all_fills(log: [u8]) -> [Fill] {
  log.parts('\n').filter_map(line => line_as_fill(line))
}

// A line that isn't a fill, isn't blank and hasn't been marked.
pub spec fn is_bad(line: [u8]) -> Bool {
  line_as_fill(line) is none and not line.trim().is_empty() and not is_marked(line)
}

pub spec fn is_marked(line: [u8]) -> Bool { line.trim().ends_with(`{unfinished}`) }

pub spec fn is_only_marks(line: [u8]) -> Bool {
  line_as_fill(line) is none and has_only_mark_bytes(line.trim())
}

// Whether a bad line comes before this position, with no mark since.
pub spec fn follows_bad_line(lines: [List<u8>], at: Int) -> Bool {
  if not (0 < at <= lines.size) { return false }
  is_bad(lines[at - 1]) or (not is_marked(lines[at - 1]) and follows_bad_line(lines, at - 1))
}

// A bad line can't hide much, and nothing of another entry follows it before the next mark.
pub spec fn skips_only_tears(lines: [List<u8>]) -> Bool {
  (every line in lines {
    if is_bad(line) { hides_little(line.trim()) }
  })
    and every at, line in lines {
      if follows_bad_line(lines, at) { is_only_marks(line) }
    }
}

pub spec fn points_at_bad_line(damage: DamagedLog, log: [u8]) -> Bool {
  lines = log.parts('\n')
  damage is :at_line(number) and 1 <= number <= lines.size and is_bad(lines[number - 1])
}

// What follows the last newline.
pub spec fn last_line(log: [u8]) -> [u8] { log.parts('\n')[log.parts('\n').size - 1] }

// Whether adding this to a last line ends it, and doesn't mark a fill.
pub spec fn closes(lead_in: [u8], line: [u8]) -> Bool {
  (lead_in.is_empty() and line.is_empty())
    or lead_in == "\n".bytes
    or (lead_in == "\{unfinished}\n".bytes and line_as_fill(line) is none)
}

// The limits on a torn line.

// No entry starts partway through the line, and it has neither binary data nor a block of zeros.
pub spec fn hides_little(content: [u8]) -> Bool {
  (content.size == 0 or not content[1..].contains(`{"date":"`))
    and (every byte in content { byte == 0 or byte >= ' ' })
    and content.count_of(0) < 4096
}

pub spec fn has_only_mark_bytes(content: [u8]) -> Bool {
  every byte in content { is_mark_byte(byte) }
}

pub spec fn is_mark_byte(byte: u8) -> Bool { byte == 0 or `{unfinished}`.bytes.has(byte) }
