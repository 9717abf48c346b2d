// The register and the log as real files.

import io
import ./entries { DamagedLog }
import ./fills { Files }
import ./rules { Fill }

// This is enough for several entries. A read that isn't enough is doubled.
const first_read_size = 1024

pub data DiskFiles {}

pub DiskFiles is Files {
  fn read_register(self, register: Path) -> Files.read_register {
    claim never uses files except [files.read]

    :ok(io.read_text(register) catch e { return :failed(e) })
  }

  // This takes no lock. A line that's still being written reads as unfinished, and is skipped.
  fn read_log(self, log: Path) -> Files.read_log {
    claim never uses files except [files.read]
    claim before io.read(path, _) { path == log }
    claim if result is :ok(contents) {
      io.read returned contents
        or (contents.is_empty() and io.read failed io.Error { reason: :missing, .. })
    }

    :ok(io.read(log) catch e {
      return if e.reason is :missing { :ok([]) } else { :failed(e) }
    })
  }

  fn append(self, log: Path, fill: Fill) -> Files.append {
    claim before io.open_appender(opened, _, _, _) { opened == log }
    claim add_entry.calls.size <= 1
    claim (result is :done) == add_entry(fill: fill) returned _
    claim never uses files except [io.open_appender, add_entry]

    {
      var turn = io.open_appender(log)
      add_entry(edit turn, fill)
    } catch e {
      return match e {
        DamagedLog(damage) => :damaged(damage)
        io.Error(error) => :failed(error)
      }
    }

    :done
  }
}

fn add_entry(edit turn: io.Appender, fill: Fill) fails DamagedLog | io.Error {
  proved require turn.added.is_empty()

  // Every byte that the log had stays where it was, and the entry comes after them.
  claim never uses files except [files.read, io.Appender.add, io.Appender.sync]
  claim every found: List<u8> {
    if succeeds and found.size == old turn.size { turn.contents(found) == found + turn.added }
  }

  // Nothing comes before the entry but what ends a line that was left open.
  claim if succeeds { entries.is_one_entry(turn.added, entries.line_for(fill)) }
  claim if succeeds { turn.synced_size == turn.size }
  claim if fails DamagedLog(_) { turn.added.is_empty() }

  turn.add(entries.lead_in(read_ends(turn.file, turn.size)))

  // A writer that was killed may have left bytes that aren't on the disk yet. They're synced first,
  // so that a power cut can only tear the last line.
  turn.sync()
  turn.add(entries.line_for(fill))
  turn.sync()
}

// Leaves out the middle of a long log, so that a fill takes no longer as the log grows.
fn read_ends(file: io.File, size: Size) -> List<u8> fails io.Error {
  ending = read_ending(file, size)
  if ending.size == size { ending } else { read_start(file, size) + ending }
}

// Reads at least the first line.
fn read_start(file: io.File, size: Size) -> List<u8> fails io.Error {
  var count: Int = min(size, first_read_size)
  loop {
    decreases size - count

    start = file.read_exact(0, count) else fail file.error(:changed)
    if count == size or start.has('\n') { return start }
    count = min(size, count * 2)
  }
}

fn read_ending(file: io.File, size: Size) -> List<u8> fails io.Error {
  var count: Int = min(size, first_read_size)
  loop {
    decreases size - count

    ending = file.read_exact(size - count, count) else fail file.error(:changed)
    if count == size or entries.is_enough(ending) { return ending }
    count = min(size, count * 2)
  }
}
