// Helpers for the tests that run the real provider on a simulated disk.

import file_details
import io
import system { FakeDisk }
import ./helpers { fill_by, line_by, plain_shop }

pub const register = "serial,working_pressure,last_test\nAL-1001,207,2024-03-15\n"

pub fn disk_with_register() -> FakeDisk {
  var disk = FakeDisk.new()
  disk.write_file("cylinders.csv", register)
  disk
}

pub fn fillers() -> List<Text> { plain_shop().fills_of("AL-1001").map(fill => fill.filled_by) }

pub fn is_accepted(name: Str) -> Bool {
  plain_shop().record(fill_by(name)) catch _ { return false }
  true
}

// Records one fill, and leaves the log ending in one of the ways that a writer may find it.
pub fn start_log() -> List<u8> {
  plain_shop().record(fill_by("Ann"))
  io.save("fills.jsonl", line_by("Ann") + each("", `{"date":"20`))
  io.read("fills.jsonl")
}

// Makes the log's name a link into the empty folder usb.
pub fn link_log_to_drive() {
  io.make_folders("usb")
  file_details.make_symlink("usb/fills.jsonl", "fills.jsonl")
  io.sync_parent("fills.jsonl")
}
