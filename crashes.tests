// What the log holds after kills, power cuts and a disk that fails.

import io
import ./disk_helpers { disk_with_register, fillers, is_accepted, start_log }
import ./entries
import ./helpers { fill_by, line_by, plain_shop, zeros }

with Fs, Disk, FileInfo, FileControl = disk_with_register()

test "a line that a crash cut short is marked, and kept" {
  io.save("fills.jsonl", line_by("Ann") + `{"date":"20`)
  plain_shop().record(fill_by("Bo"))
  expect io.read_text("fills.jsonl")
    == line_by("Ann") + `{"date":"20{unfinished}` + "\n" + line_by("Bo")
}

test "a full disk is reported, and leaves the log as it was" {
  plain_shop().record(fill_by("Ann"))
  Fs.free_bytes = 10
  expect plain_shop().record(fill_by("Bo")) fails io.Error { reason: :full, .. }
  expect io.read_text("fills.jsonl") == line_by("Ann")
}

// A fill that wasn't accepted may or may not be in the log, but it's never there in part.
fn expect_recovery(before: [u8], name: Str, was_accepted: Bool) {
  plain_shop().record(fill_by("Cy"))
  expect io.read("fills.jsonl").starts_with(before)
  expect fillers() == ["Ann", name, "Cy"] or (not was_accepted and fillers() == ["Ann", "Cy"])
}

test "a power cut at any point of a fill loses none that was accepted" {
  before = start_log()
  name = "Bo".repeat(600)  // The entry spans three sectors, and each may be lost by itself.
  cut_after = each(0..10)
  Fs.power_loss_after = cut_after
  was_accepted = is_accepted(name)
  expect was_accepted or cut_after < 9
  Fs.restart(each(0..16))
  expect fillers()[0] == "Ann"
  expect_recovery(before, name, was_accepted)
}

test "a power cut just after another writer was killed leaves a log that can be read" {
  plain_shop().record(fill_by("Ann"))
  io.open_to_write("fills.jsonl").add(line_by("Killed".repeat(200)))  // This is never synced.
  Fs.power_loss_after = each(0..10)
  was_accepted = is_accepted("Bo")
  Fs.restart(each(0..16))
  plain_shop().record(fill_by("Cy"))
  expect fillers()[0] == "Ann" and fillers().last() == "Cy"
  expect fillers().has("Bo") or not was_accepted
}

test "a power cut after the first fill loses neither it nor the new log" {
  plain_shop().record(fill_by("Ann"))
  Fs.restart(each(0..4))
  expect fillers() == ["Ann"]
}

test "a power cut that loses a newline doesn't lose the accepted fill before it" {
  io.save("fills.jsonl", line_by("Ann").trim() + zeros(each(1, 2)))
  expect fillers() == ["Ann"]
  plain_shop().record(fill_by("Bo"))
  expect fillers() == ["Ann", "Bo"]
}

// Names differ in size, so that sectors end at every part of an entry or a mark.
type NameSize = Int where 0 <= it <= 1200
type CutAfter = Int where 0 <= it <= 6
type Event = fill | killed(written: u8) | power_cut(after: CutAfter, seed: u8) | newline_dropped
type History = List<(Event, NameSize)> where it.size <= 12

// Makes the calls that a writer would, up to the point where it has written that many bytes.
fn kill_writer(name: Str, written: Size) {
  lead_in = entries.lead_in(io.read("fills.jsonl")).into_bytes()
  var turn = io.open_appender("fills.jsonl")
  turn.add(lead_in.first_items(written))
  if written <= lead_in.size { return }
  turn.sync()
  turn.add(line_by(name).bytes.first_items(written - lead_in.size))
}

test "after any crashes, each accepted fill is listed once and in order" (history: History) {
  plain_shop().record(fill_by("Ann"))
  var tried: List<Text> = ["Ann"], accepted: List<Text> = ["Ann"]
  for number, (event, name_size) in history {
    name = "{number}" + "x".repeat(name_size)
    tried.push(name)
    match event {
      :fill => {
        plain_shop().record(fill_by(name))
        accepted.push(name)
      }
      :killed(written) => kill_writer(name, written)
      :power_cut(after, seed) => {
        Fs.power_loss_after = after
        if is_accepted(name) { accepted.push(name) }
        Fs.restart(seed)
      }
      :newline_dropped => io.save("fills.jsonl", io.read("fills.jsonl").trim_end())
    }

    listed = fillers()
    expect listed.filter(each => accepted.has(each)) == accepted
    expect tried.filter(each => listed.has(each)) == listed
  }
}

test "a disk that fails any one call of a fill loses none that was accepted" {
  call_count = 40  // This is more than a fill makes, as the last round confirms.
  before = start_log()
  failing_call = each(0..=call_count)
  Fs.failing_calls = [failing_call]
  was_accepted = is_accepted("Bo")
  expect failing_call < call_count or (was_accepted and not Fs.failing_calls.is_empty())
  Fs.failing_calls = []
  if each(false, true) { Fs.restart(0) }
  expect_recovery(before, "Bo", was_accepted)
}
