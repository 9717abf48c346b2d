// Lemmas about how a log splits into lines.

part of log_spec

pub proof fn last_line_is_in_ending(before: [u8], ending: [u8]) {
  require ending.has('\n')
  claim last_line(after_bom(before + ending)) == last_line(ending)

  at = ending.find_or_end('\n')
  log_grows_with_file(before + ending[..at], ending[at..])

  // Splitting at that newline leaves all of `before` in earlier lines.
  parts_join(after_bom(before + ending[..at]), '\n', ending[at + 1..])
}

// An ASCII byte can neither start a BOM nor complete one.
pub proof fn log_grows_with_file(file: [u8], added: [u8]) {
  require added.size > 0 and added[0] < 0x80
  claim after_bom(file + added) == after_bom(file) + added

  if file.starts_with([0xef, 0xbb, 0xbf]) { log_grows_with_file(file[3..], added) }
}

proof fn fills_join(before: [u8], after: [u8]) {
  claim all_fills(before + ['\n'] + after) == all_fills(before) + all_fills(after)
}

proof fn mark_changes_no_fill(log: [u8]) {
  require line_as_fill(last_line(log)) is none
  claim all_fills(log + `{unfinished}`.bytes) == all_fills(log)

  mark = `{unfinished}`.bytes
  if log.find_last('\n') is some(at) {
    line = log[at + 1..]
    prove log == log[..at] + ['\n'] + line
    prove log + mark == log[..at] + ['\n'] + (line + mark)
    parts_join(log[..at], '\n', line)
    parts_one(line + mark, '\n')
    fills_join(log[..at], line)
    fills_join(log[..at], line + mark)
  } else {
    parts_one(log, '\n')
    parts_one(log + mark, '\n')
  }
}

// Once its last line is closed, a log keeps its fills whatever is added.
pub proof fn fills_add_up(log: [u8], lead_in: [u8], added: [u8]) {
  require closes(lead_in, last_line(log))
  claim all_fills(log + lead_in + added) == all_fills(log) + all_fills(added)

  if lead_in.size > 1 {
    mark_changes_no_fill(log)
  } else if lead_in.size == 1 {
    fills_join(log, added)
  } else if log.find_last('\n') is some(at) {
    prove log == log[..at] + ['\n'] + log[at + 1..]
  } else {
    // A log with no newline is a single line.
    parts_one(log, '\n')
  }
}
