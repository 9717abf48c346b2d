// The fill log's format, which is one JSON object for each fill, on a line of its own.
//
// A crash can leave part of a line at the end. No byte is ever removed, so the next writer puts the
// mark `{unfinished}` after it, which tells readers that it was never an entry.

import json
import ./log_spec
import ./rules { Fill }
import ./tears { unfinished_mark }

// A line isn't a fill, and a crash can't explain it.
pub type DamagedLog = at_line(Int) | at_end

pub DamagedLog is Shown {
  fn text(self) -> Text {
    match self {
      :at_line(number) => "line {number} of the fill log isn't a fill"
      :at_end => "the last line of the fill log isn't a fill"
    }
  }
}

// An editor may start the file with a BOM (U+FEFF), which is no part of its first line.
const bom = "\u{feff}"

fn strip_bom(file: [u8]) -> [u8] {
  claim result == log_spec.after_bom(file)

  var log = file
  while log.starts_with(bom) {
    decreases log.size

    log = log[bom.size..]
  }

  log
}

// A torn entry that kept its newline gets its mark on the next line, and that may be torn too. So
// lines that hold only marks are told apart from those that hold more.
type Line = entry(Fill) | blank | torn_entry | marked_entry | torn_mark | mark | damaged

// `line` has no newline, and `is_ended` says whether one follows it. A whole entry counts even
// without that, since an editor may have dropped it.
fn classify(line: [u8], is_ended: Bool) -> Line {
  claim if result is :entry(fill) { decode_entry(line) == fill } else { decode_entry(line) is none }
  claim (result is :torn_entry | :torn_mark | :damaged) == log_spec.is_bad(line)
  claim if result is :torn_entry | :torn_mark { log_spec.hides_little(line.trim()) }
  claim if result is :blank | :torn_mark | :mark { log_spec.is_only_marks(line) }
  claim if result is :mark { log_spec.is_marked(line) }

  if decode_entry(line) is some(fill) { return :entry(fill) }

  content = line.trim()
  if content.is_empty() { return :blank }

  has_no_entry = tears.has_no_entry(content)
  if content.ends_with(unfinished_mark) {
    return if has_no_entry { :mark } else { :marked_entry }
  }

  if not tears.is_torn(content, is_ended) { return :damaged }
  if has_no_entry { :torn_mark } else { :torn_entry }
}

// A writer puts back an entry's missing newline, and each power cut may turn that into a zero. The
// limit is well under an entry's size, so that the zeros can't be the next entry.
const max_lost_newlines = 32

pub fn decode_entry(line: [u8]) -> Fill? {
  claim if line.is_empty() or line.ends_with(`{unfinished}`) { result is none }
  claim every fill: Fill {
    if json.spells(line, fill) and line.ends_with(`"}`) { result == fill }
  }

  content = line.trim_end()
  entry = content.trim_end_chars("\u{0}")
  if content.size - entry.size > max_lost_newlines { return none }

  // No JSON ends this way. Saying so here lets a proof show that a mark never makes a fill.
  if entry.ends_with(unfinished_mark) { return none }
  json.decode<Fill>(entry) catch _ { none }
}

pub fn line_for(fill: Fill) -> Text {
  claim result.bytes == json.encode(fill).bytes + ['\n']
  claim result.bytes.find('\n') == result.size - 1
  claim log_spec.all_fills(result) == [fill]
  claim result.bytes[0] == '{'

  // The log can't be rewritten, so a line that wouldn't read back must never get into it.
  entry = json.encode(fill)
  if decode_entry(entry) != fill or entry[0] != '{' {
    panic("an entry is an object that reads back")
  }

  entry + "\n"
}

// Returns what to add to the log before another entry can follow it, which is usually nothing.
// `file` may leave out what lies between its first line and an ending that `is_enough`.
//
// It fails if that doesn't look like a fill log, so that a wrong path can't spoil another file.
pub fn lead_in(file: [u8]) -> Text fails DamagedLog {
  claim if succeeds {
    log_spec.closes(result, log_spec.last_line(log_spec.after_bom(file)))
  }

  log = strip_bom(file)
  if not ends_torn(log) {
    return if log.is_empty() or log.ends_with("\n") { "" } else { "\n" }
  }

  // A tar file that holds a log ends in entries and then zeros, so only its start gives it away.
  (first_line, rest) = log.cut('\n')
  if classify(first_line, is_ended: rest is not none) is :damaged { fail DamagedLog.at_line(1) }
  "{unfinished_mark}\n"
}

// Many kinds of file end in a few zeros, so a line that looks torn isn't enough. It has to follow
// an entry, a mark or the start of the file.
fn ends_torn(log: [u8]) -> Bool fails DamagedLog {
  claim if succeeds and result { log_spec.line_as_fill(log_spec.last_line(log)) is none }

  var is_torn = false, has_torn_entry = false
  lines = log.split('\n').list()
  for index, line in reverse lines {
    invariant if is_torn or index < lines.size {
      log_spec.line_as_fill(log_spec.last_line(log)) is none
    }

    match classify(line, is_ended: index < lines.size - 1) {
      :entry(_) | :marked_entry | :mark => break
      :blank => {}
      :torn_mark if not has_torn_entry => is_torn = true
      :torn_entry if not has_torn_entry => (is_torn, has_torn_entry) = (true, true)
      :torn_mark | :torn_entry | :damaged => fail DamagedLog.at_end
    }
  }

  is_torn
}

// Whether this much of the end of a log has all the lines that `ends_torn` would look at.
pub fn is_enough(ending: [u8]) -> Bool {
  claim if result { ending.has('\n') }

  lines = ending.split('\n').list()

  // The first line may have lost its start.
  for index in reverse 1..lines.size {
    match classify(lines[index], is_ended: index < lines.size - 1) {
      :entry(_) | :marked_entry | :mark | :damaged => return true
      :blank | :torn_mark | :torn_entry => {}
    }
  }

  false
}

// Returns one cylinder's fills, in the order that they were logged.
pub fn list_fills(serial: Str, file: [u8]) -> List<Fill> fails DamagedLog {
  claim if succeeds {
    result == log_spec.all_fills(log_spec.after_bom(file)).filter(fill => fill.serial == serial)
  }

  claim if succeeds {
    log_spec.skips_only_tears(log_spec.after_bom(file).parts('\n'))
  }

  claim if fails damage {
    log_spec.points_at_bad_line(damage, log_spec.after_bom(file))
  }

  log = strip_bom(file)
  var fills = List<Fill>(), line_number = 0, unread = log.size
  var unmarked_tear: Int? = none
  spec lines = log.parts('\n')
  for line in log.split('\n') {
    invariant 0 <= line_number <= lines.size and _rest.remaining() == lines[line_number..]
    invariant fills == lines[..line_number]
      .filter_map(each => log_spec.line_as_fill(each))
      .filter(fill => fill.serial == serial)
    invariant every i in 0..line_number {
      if log_spec.is_bad(lines[i]) { log_spec.hides_little(lines[i].trim()) }
    }

    invariant every j in 0..line_number {
      if log_spec.follows_bad_line(lines, j) { log_spec.is_only_marks(lines[j]) }
    }

    invariant if log_spec.follows_bad_line(lines, line_number) { unmarked_tear is not none }

    line_number += 1
    unread -= line.size + 1
    kind = classify(line, is_ended: unread >= 0)

    // A writer marks a torn line before it adds anything else. So this one was damaged later, and
    // may have been a fill.
    if unmarked_tear is some(number) and kind is :entry(_) | :torn_entry | :marked_entry {
      fail DamagedLog.at_line(number)
    }

    match kind {
      :entry(fill) => if fill.serial == serial { fills.push(fill) }
      :blank | :marked_entry => {}
      :torn_entry | :torn_mark => unmarked_tear = unmarked_tear else line_number
      :mark => unmarked_tear = none
      :damaged => fail DamagedLog.at_line(line_number)
    }
  }

  fills
}
