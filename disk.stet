// The register and the log as real files.

import backoff
import file_details
import io
import system { Disk }
import ./entries { DamagedLog }
import ./fills { Files }
import ./log_spec { after_bom, all_fills, last_line }
import ./rules { Fill }

// This is enough for several entries. A read that isn't enough is doubled.
const first_read_size = 1024

pub data DiskFiles {}

pub DiskFiles is Files {
  fn read_register(self, register: Path) -> Files.read_register {
    claim never uses files except [files.read]
    claim before io.read_text(path, _) { path == register }
    claim if io.read_text returned _ { result is :ok(_) }
    claim if result is :ok(text) { io.read_text returned text }

    :ok(io.read_text(register) catch e { return :failed(e) })
  }

  // This takes no lock. A line that's still being written reads as unfinished, and is skipped.
  fn read_log(self, log: Path) -> Files.read_log {
    claim never uses files except [files.read]
    claim before io.read(path, _) { path == log }
    claim if io.read returned _ { result is :ok(_) }
    claim if result is :ok(contents) {
      io.read returned contents
        or (contents.is_empty()
          and io.read failed io.Error { reason: :missing, .. }
          and is_out_of_reach(log) returned false)
    }

    :ok(io.read(log) catch e {
      if e.reason is not :missing { return :failed(e) }
      if (is_out_of_reach(log) catch other { return :failed(other) }) { return :failed(e) }
      return :ok([])
    })
  }

  fn append(self, log: Path, fill: Fill) -> Files.append {
    claim before io.open_appender(opened, _, _, _) { opened == log }
    claim add_entry.calls.size <= 1
    claim (result is :done) == add_entry(fill: fill) returned _
    claim never uses files except [files.read, io.open_appender, add_entry]

    // Opening creates a missing file. So a link is opened only if it was last seen to lead to one,
    // and with no wait in which that could change.
    claim before io.open_appender(_, _, wait, _) {
      (last io.stat_no_follow(log) returned name and name?.kind != :link)
        or (wait == 0s and last io.stat(log) returned some(_))
    }

    {
      var turn = wait_for_turn(log)
      add_entry(edit turn, fill)
    } catch e {
      return match e {
        DamagedLog(damage) => :damaged(damage)
        io.Error(error) => :failed(error)
      }
    }

    :done
  }
}

fn is_link(path: Path) -> Bool fails io.Error { io.stat_no_follow(path)?.kind == :link }

// Creates the log if it's missing, but not through a link. The drive may be away, and even if it
// isn't, nothing would sync the new file's name.
fn wait_for_turn(log: Path) -> io.Appender fails io.Error {
  if not is_link(log) { return io.open_appender(log) }

  // `open_appender` would create the file at any try of its own, so the waiting is done here.
  var tries = 0
  loop {
    if io.stat(log) is none { fail io.error(log, :missing) }
    return io.open_appender(log, wait: 0s) catch io.Error { reason: :busy, .. } {
      tries += 1
      pause(log, tries)
      continue
    }
  }
}

fn pause(log: Path, tries: Int) fails io.Error {
  delay = backoff.delay_after(tries, first: 1ms, longest: 64ms)
  answer = Timer.sleep(backoff.with_jitter(delay, Random.below(1000)))
  match answer {
    :woke => {}
    :timed_out | :canceled | :malformed => fail wait_error(log, answer.name)
  }
}

// The error for a wait that ended as :timed_out, :canceled or :malformed. It takes the name of that
// case, since each operation's answers have a type of their own.
pub fn wait_error(path: Path, case_name: Str) -> io.Error {
  match case_name {
    "timed_out" => io.error(path, :busy)
    "canceled" => io.error(path, :canceled)
    else => io.error(path, :other)
  }
}

// Whether a missing log may be somewhere else, such as on a drive that's away, and so have fills.
// That's if its folder is missing too, its name is a link, or the path has no name.
fn is_out_of_reach(log: Path) -> Bool fails io.Error {
  if log.name() is none or is_link(log) { return true }

  (folder, name) = log.encoded().cut_last('/')
  if name is none { return is_folder_missing(log, folder_end: working_folder) }
  if folder.is_empty() { return false }  // The log is in the root, which is always there.
  is_folder_missing(log, folder_end: folder.size)
}

// `open_above` opens the working folder if it's given this offset in a relative path.
const working_folder = 0

// `folder_end` is where the folder's name ends in the log's path.
fn is_folder_missing(log: Path, folder_end: Int) -> Bool fails io.Error {
  // Unlike a `stat` of the folder, this is allowed to a program whose limits list only the log. A
  // working folder that's been removed still opens, but has no links.
  match Disk.open_above(:path(log), folder_end) {
    :ok(folder) => file_details.metadata_of(io.File.of(folder, log.display())).links == 0
    :failed(:denied) => false
    :failed(:missing) => true
    :failed(reason) => fail io.error(log, reason)
  }
}

fn add_entry(edit turn: io.Appender, fill: Fill) fails DamagedLog | io.Error {
  proved require turn.added.is_empty()

  // Every byte that the log had stays where it was, and the entry comes after them.
  claim never uses files except [io.File.read_exact, io.Appender.add, io.Appender.sync]
  claim every found: List<u8> {
    if succeeds and found.size == old turn.size { turn.contents(found) == found + turn.added }
  }

  // Nothing comes before the entry but what ends a line that was left open.
  claim if succeeds { log_spec.is_one_entry(turn.added, entries.line_for(fill)) }
  claim if succeeds { turn.synced_size == turn.size }
  claim if fails DamagedLog(_) { turn.added.is_empty() }

  // So the log then reads as the fills that it had, in their order, and then this one. All of the
  // reading is done before the first write.
  claim before io.File.read_exact(_, _, _) { io.Appender.add never called }
  claim every found: List<u8> {
    if succeeds and found.size == old turn.size and io.holds(turn.file.name, found) {
      all_fills(after_bom(turn.contents(found))) == all_fills(after_bom(found)) + [fill]
    }
  }

  lead_in = entries.lead_in(read_ends(turn.file, turn.size))
  line = entries.line_for(fill)
  prove every found: List<u8> {
    if log_spec.closes(lead_in, last_line(after_bom(found))) {
      all_fills(after_bom(found + lead_in.bytes + line.bytes))
        == all_fills(after_bom(found)) + [fill]
    }
  } by {
    log_spec.log_grows_with_file(found, lead_in.bytes + line.bytes)
    log_spec.fills_add_up(after_bom(found), lead_in, line)
  }

  turn.add(lead_in)

  // A writer that was killed may have left bytes that aren't on the disk yet. They're synced first,
  // so that a power cut can only tear the last line.
  turn.sync()
  turn.add(line)
  turn.sync()
}

// Leaves out the middle of a long log, so that a fill takes no longer as the log grows.
fn read_ends(file: io.File, size: Size) -> List<u8> fails io.Error {
  claim every found: List<u8> {
    if succeeds and found.size == size and io.holds(file.name, found) {
      last_line(after_bom(result)) == last_line(after_bom(found))
    }
  }

  ending = read_ending(file, size)
  if ending.size == size { return ending }
  start = read_start(file, size)
  prove every found: List<u8> {
    if found.ends_with(ending) { last_line(after_bom(found)) == last_line(ending) }
  } by {
    // The ending has a newline, so the last line starts inside it.
    log_spec.last_line_is_in_ending(found[..max(found.size - ending.size, 0)], ending)
  }

  start + ending
}

// Reads at least the first line.
fn read_start(file: io.File, size: Size) -> List<u8> fails io.Error {
  var count: Int = min(size, first_read_size)
  loop {
    decreases size - count

    start = file.read_exact(0, count) else fail file.error(:changed)
    if count == size or start.has('\n') { return start }
    count = min(size, count * 2)
  }
}

fn read_ending(file: io.File, size: Size) -> List<u8> fails io.Error {
  claim if succeeds { result.size == size or result.has('\n') }
  claim every found: List<u8> {
    if succeeds and found.size == size and io.holds(file.name, found) { found.ends_with(result) }
  }

  var count: Int = min(size, first_read_size)
  loop {
    decreases size - count

    ending = file.read_exact(size - count, count) else fail file.error(:changed)
    if count == size or entries.is_enough(ending) { return ending }
    count = min(size, count * 2)
  }
}
