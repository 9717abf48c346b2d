// A missing log has no fills yet, unless it may be somewhere else.

import file_details
import io
import ./disk_helpers { disk_with_register, fillers, register }
import ./fills { Shop }
import ./helpers { good_fill, plain_shop }

with Fs, Disk, FileInfo, FileControl = disk_with_register()

test "a missing log has no fills, but one that can't be read is an error" {
  expect fillers().is_empty()
  expect not io.exists("fills.jsonl")

  plain_shop().record(good_fill())
  Fs.denied = ["fills.jsonl"]
  expect fillers() fails io.Error { reason: :denied, .. }
}

test "a log whose folder has gone isn't listed as having no fills" {
  io.make_folders("usb")
  on_drive = Shop { ..plain_shop(), log: "usb/fills.jsonl" }
  on_drive.record(good_fill())
  io.rename("usb", "unplugged")
  expect on_drive.fills_of("AL-1001") fails io.Error { reason: :missing, .. }
}

test "an empty path isn't a log with no fills" {
  expect Shop { ..plain_shop(), log: "" }.fills_of("AL-1001") fails io.Error { .. }
}

test "a log in the working folder has no fills yet, unless that folder has been removed" {
  log: Path = if each(false, true) { "fills.jsonl" } else { "./fills.jsonl" }
  here = Shop { ..plain_shop(), log }
  expect here.fills_of("AL-1001").is_empty()

  here.record(good_fill())
  io.remove_tree("/here")
  expect here.fills_of("AL-1001") fails io.Error { reason: :missing, .. }
}

test "a new log has no fills in the root or a folder that can't be listed, but not on a bad disk" {
  expect Shop { ..plain_shop(), log: "/fills.jsonl" }.fills_of("AL-1001").is_empty()

  on_drive = Shop { ..plain_shop(), log: "usb/fills.jsonl" }
  io.make_folders("usb")
  Disk.open_above.answer_next(:failed(:denied))
  expect on_drive.fills_of("AL-1001").is_empty()
  Disk.open_above.answer_next(:failed(:other))
  expect on_drive.fills_of("AL-1001") fails io.Error { reason: :other, .. }
}

test "however a missing log is named, it's listed as empty just if a fill could start it" {
  io.make_folders("usb")
  io.make_folders("/shop")
  io.save("/shop/cylinders.csv", register)
  file_details.make_symlink("/here/usb", "/shop/drive")
  name = "fills.jsonl"
  folder: Path = "."
  routes: List<Path> = [
    "",
    "fills.jsonl",
    "fills.jsonl/",
    "./fills.jsonl",
    ".//fills.jsonl",
    "{folder}/{name}",
    "usb/fills.jsonl",
    "usb/../fills.jsonl",
    "/fills.jsonl",
    "/here/fills.jsonl",
    "/shop/fills.jsonl",
    "/shop/drive/{name}",
  ]

  match each(0..3) {
    0 => {}
    1 => io.remove_tree("usb")
    else => io.remove_tree("/here")
  }

  unused = Shop { register: "/shop/cylinders.csv", log: routes[each(0..routes.size)] }
  listed = unused.fills_of("AL-1001") catch io.Error(_) {
    expect unused.record(good_fill()) fails io.Error { .. }
    return
  }

  expect listed.is_empty()
  unused.record(good_fill())
}

// Each of these leads to usb/shop/fills.jsonl.
fn any_route_to_log() -> Path {
  name = "fills.jsonl"
  io.make_folders("usb/shop")
  file_details.make_symlink("usb/shop", "linked_folder")
  file_details.make_symlink("usb/shop/fills.jsonl", "linked_log")
  routes: List<Path> = [
    "usb/shop/fills.jsonl",
    "usb/shop/{name}",
    "/here/usb/shop/fills.jsonl",
    "linked_folder/fills.jsonl",
    "linked_log",
  ]

  routes[each(0..routes.size)]
}

test "however the log is named, it's listed in full or not at all while a folder is away" {
  on_drive = Shop { ..plain_shop(), log: any_route_to_log() }
  if on_drive.log.display() == "linked_log" { io.save("usb/shop/fills.jsonl", "") }
  on_drive.record(good_fill())
  folder: Path = if each(false, true) { "usb" } else { "usb/shop" }
  io.rename(folder, "away")
  expect on_drive.fills_of("AL-1001") fails io.Error { reason: :missing, .. }
  io.rename("away", folder)
  expect on_drive.fills_of("AL-1001") == [good_fill()]
}

test "a log that's yet to be created has no fills, unless its name is a link to nothing" {
  unused = Shop { ..plain_shop(), log: any_route_to_log() }
  if unused.log.display() == "linked_log" {
    expect unused.fills_of("AL-1001") fails io.Error { reason: :missing, .. }
  } else {
    expect unused.fills_of("AL-1001").is_empty()
  }
}
