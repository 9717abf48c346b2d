// A log whose name is a link to a drive that comes and goes.

import file_details
import io
import tasks
import ./disk_helpers { disk_with_register, fillers, is_accepted, link_log_to_drive, register }
import ./fills { DamagedLog, Fill }
import ./helpers { fill_by, good_fill, plain_shop, today }

with Fs, Disk, FileInfo, FileControl = disk_with_register()

// An empty folder is left in its place, as a mount point would be. No task runs in between.
fn unplug_drive() {
  expect Fs.rename(:path("usb"), :path("unplugged")) is :done
  expect Fs.mkdir(:path("usb"), :default) is :done
  io.sync_parent("usb")
}

fn plug_in_drive() {
  expect io.remove_folder_if_empty("usb")
  io.rename("unplugged", "usb")
}

test "a linked log is started by hand, and outlasts a power cut and its drive being away" {
  link_log_to_drive()
  expect plain_shop().record(fill_by("Ann")) fails io.Error {
    path: "fills.jsonl",
    reason: :missing,
    ..,
  }

  expect io.list_names("usb").is_empty()

  io.save("usb/fills.jsonl", "")
  for name in ["Ann", "Bo", "Cy"] { plain_shop().record(fill_by(name)) }
  Fs.restart(each(0..4))
  plain_shop().record(fill_by("Di"))
  expect fillers() == ["Ann", "Bo", "Cy", "Di"]

  unplug_drive()
  expect fillers() fails io.Error { reason: :missing, .. }
  expect plain_shop().record(fill_by("Ed")) fails io.Error { reason: :missing, .. }
  expect io.list_names("usb").is_empty()
  plug_in_drive()
  expect fillers() == ["Ann", "Bo", "Cy", "Di"]
}

type DriveEvent = fill | power_cut(seed: u8) | replug | unplug_during_wait
type DriveHistory = List<DriveEvent> where it.size <= 12

// Returns whether the fill was accepted. It waits behind another writer while the drive goes away.
fn record_during_unplug(name: Str) -> Bool {
  var turn: io.Appender? = io.open_appender("usb/fills.jsonl")
  tasks.all(
    () => {
      _ = tasks.sleep(50ms)
      unplug_drive()
      _ = turn.take()
    },
    () => is_accepted(name),
  ).1
}

test "whenever its drive comes and goes, a linked log is the only one, and has every fill" (
  history: DriveHistory,
  is_linked_twice: Bool,
) {
  link_log_to_drive()
  if is_linked_twice {
    io.rename("fills.jsonl", "current")
    file_details.make_symlink("/here/current", "fills.jsonl")
    io.sync_parent("fills.jsonl")
  }

  io.save("usb/fills.jsonl", "")
  var accepted = List<Text>(), is_away = false
  for number, event in history {
    name = "filler {number}"
    match event {
      :fill => {
        expect is_accepted(name) == not is_away
        if not is_away { accepted.push(name) }
      }
      :power_cut(seed) => Fs.restart(seed)
      :replug => {
        if is_away { plug_in_drive() } else { unplug_drive() }
        is_away = not is_away
      }
      :unplug_during_wait => if not is_away {
        expect not record_during_unplug(name)
        is_away = true
      }
    }

    if is_away {
      expect io.list_names("usb").is_empty()
      expect fillers() fails io.Error { reason: :missing, .. }
    } else {
      expect fillers() == accepted
    }
  }
}

test "a link to nothing stops only a fill that would have been logged" {
  link_log_to_drive()
  shop = plain_shop()
  expect shop.check(today(), "AL-1001", 32.0, 200).is_empty()
  expect shop.record(Fill { ..good_fill(), pressure: 208 }) fails :over_pressure(207)
  expect shop.record(good_fill()) fails io.Error { reason: :missing, .. }
}

test "the register is left alone if the log's name is a link to it" {
  file_details.make_symlink("cylinders.csv", "fills.jsonl")
  expect fillers() fails DamagedLog.at_line(1)
  expect plain_shop().record(good_fill()) fails DamagedLog.at_end
  expect io.read_text("cylinders.csv") == register
}
