import codec
import file_details
import sim
import system { FakeDisk }
import tasks
import ./fills { Shop }
import ./helpers { day, due_on, fill_by, good_fill, line_by, plain_shop, strict_shop, today, zeros }

const register = "serial,working_pressure,last_test\nAL-1001,207,2024-03-15\n"

fn disk_with_register() -> FakeDisk {
  var disk = FakeDisk.new()
  disk.write_file("cylinders.csv", register)
  disk
}

with Fs, Disk, FileInfo, FileControl = disk_with_register()

fn fillers() -> List<Text> { plain_shop().fills_of("AL-1001").map(fill => fill.filled_by) }

test "the first fill creates the log, and each one after it adds a line" {
  long_name = "Bo".repeat(5000)
  for name in ["Ann", long_name, "Cy"] { plain_shop().record(fill_by(name)) }
  expect io.read_text("fills.jsonl") == line_by("Ann") + line_by(long_name) + line_by("Cy")
  expect io.read_text("cylinders.csv") == register
}

test "a refused fill changes no file, and creates none" {
  if each(false, true) { plain_shop().record(good_fill()) }
  files = Fs.files
  expect plain_shop().record(Fill { ..good_fill(), analyzed_oxygen: 33.1 }) fails :oxygen_off_plan(
    _, _,
  )
  expect Fs.files == files
}

test "a check changes no file, creates no log, and doesn't mind a damaged one" {
  io.save(
    "cylinders.csv",
    "serial,working_pressure,last_test,last_visual,oxygen_cleaned\n"
      + "A,207,2024-03-15,2026-01-31,2026-06-01\n",
  )
  if each(false, true) { io.save("fills.jsonl", "oops\n") }
  files = Fs.files
  expect strict_shop().check(today(), "A", 50.0, 207).is_empty()
  expect Fs.files == files
}

test "a change to the register counts from the next fill" {
  plain_shop().record(good_fill())
  io.save("cylinders.csv", register.replace("2024", "2020"))
  expect plain_shop().record(good_fill()) fails :test_expired(_)
}

test "no fill is accepted without the register" {
  io.remove("cylinders.csv")
  expect plain_shop().record(good_fill()) fails io.Error {
    path: "cylinders.csv",
    reason: :missing,
    ..,
  }

  expect not io.exists("fills.jsonl")
}

test "the register is left alone if it's given as the log" {
  mistaken = Shop { ..plain_shop(), log: "cylinders.csv" }
  expect mistaken.record(good_fill()) fails DamagedLog.at_end
  expect io.read_text("cylinders.csv") == register
}

// A zip file that holds one empty file. Its last 22 bytes say where its directory is.
const zip_hex = "504b03041400000000000000275e0000000000000000000000000100000061504b0102140314"
  + "00000000000000275e00000000000000000000000001000000000000000000000080010000000061"
  + "504b050600000000010001002f0000001f0000000000"

test "a file of another kind is left alone if it's given as the log" {
  zip = codec.from_hex(zip_hex) else panic("that's hex")
  contents = each(
    zip,
    concat([zip[..zip.size - 6], "\u{0}\n", zeros(4)]),  // A zip file's last line may be all zeros.
    concat(["notes.txt", zeros(503), "hello\n", zeros(2042)]),  // So is a tar file's.
    concat([register, "\n".repeat(3000), zeros(1)]),
    concat([`{"setting":1}`]),
  )

  io.save("fills.jsonl", contents)
  expect plain_shop().record(good_fill()) fails DamagedLog.at_end
  expect io.read("fills.jsonl") == contents
  expect fillers() fails DamagedLog.at_line(1)
}

test "a tar file that holds a log is left alone" {
  contents = "fills.jsonl" + zeros(501) + line_by("Ann").repeat(70) + zeros(1398)
  io.save("fills.jsonl", contents)
  expect plain_shop().record(good_fill()) fails DamagedLog.at_line(1)
  expect io.read_text("fills.jsonl") == contents
}

test "an empty log that an editor saved with a byte order mark takes fills, and keeps the mark" {
  (before, lead_in) = each(("", ""), ("\r\n", ""), (`{"date":"20`, "\{unfinished}\n"))
  io.save("fills.jsonl", "\u{feff}" + before)
  expect fillers().is_empty()
  plain_shop().record(fill_by("Ann"))
  expect fillers() == ["Ann"]
  expect io.read_text("fills.jsonl") == "\u{feff}" + before + lead_in + line_by("Ann")
}

test "a log of just UTF-16's byte order mark, or part of UTF-8's, is damaged" {
  contents: List<u8> = each([0xff, 0xfe], [0xef], [0xef, 0xbb])
  io.save("fills.jsonl", contents)
  expect fillers() fails DamagedLog.at_line(1)
  expect plain_shop().record(good_fill()) fails DamagedLog.at_end
  expect io.read("fills.jsonl") == contents
}

test "a damaged line doesn't stop a fill if an entry comes after it" {
  before = each("oops\n", line_by("Ann") + "oops\n") + line_by("Bo").repeat(each(1, 20))
  io.save("fills.jsonl", before)
  plain_shop().record(fill_by("Cy"))
  expect io.read_text("fills.jsonl") == before + line_by("Cy")
}

test "a line that a crash cut short is marked, and kept" {
  io.save("fills.jsonl", line_by("Ann") + `{"date":"20`)
  plain_shop().record(fill_by("Bo"))
  expect io.read_text("fills.jsonl")
    == line_by("Ann") + `{"date":"20{unfinished}` + "\n" + line_by("Bo")
}

test "a full disk is reported, and leaves the log as it was" {
  plain_shop().record(fill_by("Ann"))
  Fs.free_bytes = 10
  expect plain_shop().record(fill_by("Bo")) fails io.Error { reason: :full, .. }
  expect io.read_text("fills.jsonl") == line_by("Ann")
}

test "a cylinder's fills are listed as they were recorded, whatever their dates" {
  io.save("cylinders.csv", register + "ST-2,232,2025-01-01\n")
  late = Fill { ..fill_by("Cy"), date: day("2026-12-24") }
  other = Fill { ..good_fill(), serial: "ST-2" }
  for fill in [good_fill(), other, late] { plain_shop().record(fill) }

  io.remove("cylinders.csv")
  expect plain_shop().fills_of("AL-1001") == [good_fill(), late]
  expect plain_shop().fills_of("ST-2") == [other]
  expect plain_shop().fills_of("AL-100").is_empty()
}

test "a missing log has no fills, but one that can't be read is an error" {
  expect fillers().is_empty()
  expect not io.exists("fills.jsonl")

  plain_shop().record(good_fill())
  Fs.denied = ["fills.jsonl"]
  expect fillers() fails io.Error { reason: :denied, .. }
}

test "a log whose folder has gone isn't listed as having no fills" {
  io.make_folders("usb")
  on_drive = Shop { ..plain_shop(), log: "usb/fills.jsonl" }
  on_drive.record(good_fill())
  io.rename("usb", "unplugged")
  expect on_drive.fills_of("AL-1001") fails io.Error { reason: :missing, .. }
}

test "an empty path isn't a log with no fills" {
  expect Shop { ..plain_shop(), log: "" }.fills_of("AL-1001") fails io.Error { .. }
}

test "a log in the working folder has no fills yet, unless that folder has been removed" {
  log: Path = if each(false, true) { "fills.jsonl" } else { "./fills.jsonl" }
  here = Shop { ..plain_shop(), log }
  expect here.fills_of("AL-1001").is_empty()

  here.record(good_fill())
  io.remove_tree("/here")
  expect here.fills_of("AL-1001") fails io.Error { reason: :missing, .. }
}

test "however a missing log is named, it's listed as empty just if a fill could start it" {
  io.make_folders("usb")
  io.make_folders("/shop")
  io.save("/shop/cylinders.csv", register)
  file_details.make_symlink("/here/usb", "/shop/drive")
  name = "fills.jsonl"
  folder: Path = "."
  routes: List<Path> = [
    "",
    "fills.jsonl",
    "fills.jsonl/",
    "./fills.jsonl",
    ".//fills.jsonl",
    "{folder}/{name}",
    "usb/fills.jsonl",
    "usb/../fills.jsonl",
    "/fills.jsonl",
    "/here/fills.jsonl",
    "/shop/fills.jsonl",
    "/shop/drive/{name}",
  ]

  match each(0..3) {
    0 => {}
    1 => io.remove_tree("usb")
    else => io.remove_tree("/here")
  }

  unused = Shop { register: "/shop/cylinders.csv", log: routes[each(0..routes.size)] }
  listed = unused.fills_of("AL-1001") catch io.Error(_) {
    expect unused.record(good_fill()) fails io.Error { .. }
    return
  }

  expect listed.is_empty()
  unused.record(good_fill())
}

// Each of these leads to usb/shop/fills.jsonl.
fn any_route_to_log() -> Path {
  name = "fills.jsonl"
  io.make_folders("usb/shop")
  file_details.make_symlink("usb/shop", "linked_folder")
  file_details.make_symlink("usb/shop/fills.jsonl", "linked_log")
  routes: List<Path> = [
    "usb/shop/fills.jsonl",
    "usb/shop/{name}",
    "/here/usb/shop/fills.jsonl",
    "linked_folder/fills.jsonl",
    "linked_log",
  ]

  routes[each(0..routes.size)]
}

test "however the log is named, it's listed in full or not at all while a folder is away" {
  on_drive = Shop { ..plain_shop(), log: any_route_to_log() }
  if on_drive.log.display() == "linked_log" { io.save("usb/shop/fills.jsonl", "") }
  on_drive.record(good_fill())
  folder: Path = if each(false, true) { "usb" } else { "usb/shop" }
  io.rename(folder, "away")
  expect on_drive.fills_of("AL-1001") fails io.Error { reason: :missing, .. }
  io.rename("away", folder)
  expect on_drive.fills_of("AL-1001") == [good_fill()]
}

test "a log that's yet to be created has no fills, unless its name is a link to nothing" {
  unused = Shop { ..plain_shop(), log: any_route_to_log() }
  if unused.log.display() == "linked_log" {
    expect unused.fills_of("AL-1001") fails io.Error { reason: :missing, .. }
  } else {
    expect unused.fills_of("AL-1001").is_empty()
  }
}

// Makes the log's name a link into the empty folder usb.
fn link_log_to_drive() {
  io.make_folders("usb")
  file_details.make_symlink("usb/fills.jsonl", "fills.jsonl")
  io.sync_parent("fills.jsonl")
}

// An empty folder is left in its place, as a mount point would be. No task runs in between.
fn unplug_drive() {
  expect Fs.rename(:path("usb"), :path("unplugged")) is :done
  expect Fs.mkdir(:path("usb"), :default) is :done
  io.sync_parent("usb")
}

fn plug_in_drive() {
  expect io.remove_folder_if_empty("usb")
  io.rename("unplugged", "usb")
}

test "a linked log is started by hand, and outlasts a power cut and its drive being away" {
  link_log_to_drive()
  expect plain_shop().record(fill_by("Ann")) fails io.Error {
    path: "fills.jsonl",
    reason: :missing,
    ..,
  }

  expect io.list_names("usb").is_empty()

  io.save("usb/fills.jsonl", "")
  for name in ["Ann", "Bo", "Cy"] { plain_shop().record(fill_by(name)) }
  Fs.restart(each(0..4))
  plain_shop().record(fill_by("Di"))
  expect fillers() == ["Ann", "Bo", "Cy", "Di"]

  unplug_drive()
  expect fillers() fails io.Error { reason: :missing, .. }
  expect plain_shop().record(fill_by("Ed")) fails io.Error { reason: :missing, .. }
  expect io.list_names("usb").is_empty()
  plug_in_drive()
  expect fillers() == ["Ann", "Bo", "Cy", "Di"]
}

type DriveEvent = fill | power_cut(seed: u8) | replug | unplug_during_wait
type DriveHistory = List<DriveEvent> where it.size <= 12

// Returns whether the fill was accepted. It waits behind another writer while the drive goes away.
fn record_during_unplug(name: Str) -> Bool {
  var turn: io.Appender? = io.open_appender("usb/fills.jsonl")
  tasks.all(
    () => {
      _ = tasks.sleep(50ms)
      unplug_drive()
      _ = turn.take()
    },
    () => is_accepted(name),
  ).1
}

test "whenever its drive comes and goes, a linked log is the only one, and has every fill" (
  history: DriveHistory,
  is_linked_twice: Bool,
) {
  link_log_to_drive()
  if is_linked_twice {
    io.rename("fills.jsonl", "current")
    file_details.make_symlink("/here/current", "fills.jsonl")
    io.sync_parent("fills.jsonl")
  }

  io.save("usb/fills.jsonl", "")
  var accepted = List<Text>(), is_away = false
  for number, event in history {
    name = "filler {number}"
    match event {
      :fill => {
        expect is_accepted(name) == not is_away
        if not is_away { accepted.push(name) }
      }
      :power_cut(seed) => Fs.restart(seed)
      :replug => {
        if is_away { plug_in_drive() } else { unplug_drive() }
        is_away = not is_away
      }
      :unplug_during_wait => if not is_away {
        expect not record_during_unplug(name)
        is_away = true
      }
    }

    if is_away {
      expect io.list_names("usb").is_empty()
      expect fillers() fails io.Error { reason: :missing, .. }
    } else {
      expect fillers() == accepted
    }
  }
}

test "a new log has no fills in the root or a folder that can't be listed, but not on a bad disk" {
  expect Shop { ..plain_shop(), log: "/fills.jsonl" }.fills_of("AL-1001").is_empty()

  on_drive = Shop { ..plain_shop(), log: "usb/fills.jsonl" }
  io.make_folders("usb")
  Disk.open_above.answer_next(:failed(:denied))
  expect on_drive.fills_of("AL-1001").is_empty()
  Disk.open_above.answer_next(:failed(:other))
  expect on_drive.fills_of("AL-1001") fails io.Error { reason: :other, .. }
}

test "a cylinder is due from the day that its test expires, and the oldest test comes first" {
  io.save("cylinders.csv", register + "C,232,2022-01-08\nB,232,2019-05-05\nA,232,2022-01-08\n")
  expect due_on(plain_shop(), "2027-01-07") == ["B"]
  expect due_on(plain_shop(), "2027-01-08") == ["B", "C", "A"]
  expect due_on(Shop { ..plain_shop(), test_years: 1 }, "2027-01-07") == ["B", "C", "A", "AL-1001"]
}

test "a cylinder whose test date was mistyped into the future is refused, and listed as due" {
  io.save("cylinders.csv", register.replace("2024", "2042"))
  expect plain_shop().record(good_fill()) fails :tested_after_fill(_)
  expect due_on(plain_shop(), "2027-01-07") == ["AL-1001"]
}

fn is_accepted(name: Str) -> Bool {
  plain_shop().record(fill_by(name)) catch _ { return false }
  true
}

// Records one fill, and leaves the log ending in one of the ways that a writer may find it.
fn start_log() -> List<u8> {
  plain_shop().record(fill_by("Ann"))
  io.save("fills.jsonl", line_by("Ann") + each("", `{"date":"20`))
  io.read("fills.jsonl")
}

// A fill that wasn't accepted may or may not be in the log, but it's never there in part.
fn expect_recovery(before: [u8], name: Str, was_accepted: Bool) {
  plain_shop().record(fill_by("Cy"))
  expect io.read("fills.jsonl").starts_with(before)
  expect fillers() == ["Ann", name, "Cy"] or (not was_accepted and fillers() == ["Ann", "Cy"])
}

test "a power cut at any point of a fill loses none that was accepted" {
  before = start_log()
  name = "Bo".repeat(600)  // The entry spans three sectors, and each may be lost by itself.
  cut_after = each(0..10)
  Fs.power_loss_after = cut_after
  was_accepted = is_accepted(name)
  expect was_accepted or cut_after < 9
  Fs.restart(each(0..16))
  expect fillers()[0] == "Ann"
  expect_recovery(before, name, was_accepted)
}

test "a power cut just after another writer was killed leaves a log that can be read" {
  plain_shop().record(fill_by("Ann"))
  io.open_to_write("fills.jsonl").add(line_by("Killed".repeat(200)))  // This is never synced.
  Fs.power_loss_after = each(0..10)
  was_accepted = is_accepted("Bo")
  Fs.restart(each(0..16))
  plain_shop().record(fill_by("Cy"))
  expect fillers()[0] == "Ann" and fillers().last() == "Cy"
  expect fillers().has("Bo") or not was_accepted
}

test "a power cut after the first fill loses neither it nor the new log" {
  plain_shop().record(fill_by("Ann"))
  Fs.restart(each(0..4))
  expect fillers() == ["Ann"]
}

test "a power cut that loses a newline doesn't lose the accepted fill before it" {
  io.save("fills.jsonl", line_by("Ann").trim() + zeros(each(1, 2)))
  expect fillers() == ["Ann"]
  plain_shop().record(fill_by("Bo"))
  expect fillers() == ["Ann", "Bo"]
}

// Names differ in size, so that sectors end at every part of an entry or a mark.
type NameSize = Int where 0 <= it <= 1200
type CutAfter = Int where 0 <= it <= 6
type Event = fill | killed(written: u8) | power_cut(after: CutAfter, seed: u8) | newline_dropped
type History = List<(Event, NameSize)> where it.size <= 12

// Makes the calls that a writer would, up to the point where it has written that many bytes.
fn kill_writer(name: Str, written: Size) {
  lead_in = entries.lead_in(io.read("fills.jsonl")).into_bytes()
  var turn = io.open_appender("fills.jsonl")
  turn.add(lead_in.first_items(written))
  if written <= lead_in.size { return }
  turn.sync()
  turn.add(line_by(name).bytes.first_items(written - lead_in.size))
}

test "after any crashes, each accepted fill is listed once and in order" (history: History) {
  plain_shop().record(fill_by("Ann"))
  var tried: List<Text> = ["Ann"], accepted: List<Text> = ["Ann"]
  for number, (event, name_size) in history {
    name = "{number}" + "x".repeat(name_size)
    tried.push(name)
    match event {
      :fill => {
        plain_shop().record(fill_by(name))
        accepted.push(name)
      }
      :killed(written) => kill_writer(name, written)
      :power_cut(after, seed) => {
        Fs.power_loss_after = after
        if is_accepted(name) { accepted.push(name) }
        Fs.restart(seed)
      }
      :newline_dropped => io.save("fills.jsonl", io.read("fills.jsonl").trim_end())
    }

    listed = fillers()
    expect listed.filter(each => accepted.has(each)) == accepted
    expect tried.filter(each => listed.has(each)) == listed
  }
}

test "a disk that fails any one call of a fill loses none that was accepted" {
  call_count = 40  // This is more than a fill makes, as the last round confirms.
  before = start_log()
  failing_call = each(0..=call_count)
  Fs.failing_calls = [failing_call]
  was_accepted = is_accepted("Bo")
  expect failing_call < call_count or (was_accepted and not Fs.failing_calls.is_empty())
  Fs.failing_calls = []
  if each(false, true) { Fs.restart(0) }
  expect_recovery(before, "Bo", was_accepted)
}

// A fill waits for a linked log in another way.
fn link_log_or_not() {
  if each(false, true) {
    link_log_to_drive()
    io.save("usb/fills.jsonl", "")
  }
}

test "fillers who record at the same time each get one whole entry" {
  link_log_or_not()
  _ = start_log()
  names: List<Text> = ["Bo", "Cy", "Di"]
  accepted = simulate(() => tasks.map(names, name => is_accepted(name)))

  logged = fillers()
  expect logged[0] == "Ann"
  for index, name in names {
    count = logged.count(each => each == name)
    expect count == 1 or (count == 0 and not accepted[index])
  }
}

test "on a working disk, no filler is turned away because of another" {
  link_log_or_not()
  names = List.filled_by(20, number => "filler {number}")
  _ = tasks.map(names, name => plain_shop().record(fill_by(name)))
  expect fillers().sorted() == names.sorted()
}

test "a fill that's waiting for its turn can run out of time, or be canceled" {
  link_log_or_not()
  _turn = io.open_appender("fills.jsonl")
  expect tasks.limit_waits(1s, () => plain_shop().record(good_fill())) fails io.Error {
    reason: :busy,
    ..,
  }

  (_, failure) = tasks.race(
    () => tasks.sleep(1s),
    () => {
      plain_shop().record(good_fill()) catch e { return "{e}" }
      "none"
    },
  )

  expect failure == "{io.error("fills.jsonl", :canceled)}"
  expect fillers().is_empty()
}
