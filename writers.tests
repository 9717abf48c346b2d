// Several fills at the same time.

import io
import sim
import tasks
import ./disk_helpers { disk_with_register, fillers, is_accepted, link_log_to_drive, start_log }
import ./helpers { fill_by, good_fill, line_by, plain_shop }

with Fs, Disk, FileInfo, FileControl = disk_with_register()

// A fill waits for a linked log in another way.
fn link_log_or_not() {
  if each(false, true) {
    link_log_to_drive()
    io.save("usb/fills.jsonl", "")
  }
}

test "fillers who record at the same time each get one whole entry" {
  link_log_or_not()
  _ = start_log()
  names: List<Text> = ["Bo", "Cy", "Di"]
  accepted = simulate(() => tasks.map(names, name => is_accepted(name)))

  logged = fillers()
  expect logged[0] == "Ann"
  for index, name in names {
    count = logged.count(each => each == name)
    expect count == 1 or (count == 0 and not accepted[index])
  }
}

test "on a working disk, no filler is turned away because of another" {
  link_log_or_not()
  names = List.filled_by(20, number => "filler {number}")
  _ = tasks.map(names, name => plain_shop().record(fill_by(name)))
  expect fillers().sorted() == names.sorted()
}

test "fillers who find the log damaged at the same time all leave it alone" {
  contents = each("oops\n", "oops\n" + line_by("Ann") + `{"date":"20`)
  io.save("fills.jsonl", contents)
  names: List<Text> = ["Bo", "Cy", "Di"]
  expect tasks.map(names, name => is_accepted(name)) == [false, false, false]
  expect io.read_text("fills.jsonl") == contents
}

test "a fill that's waiting for its turn can run out of time, or be canceled" {
  link_log_or_not()
  _turn = io.open_appender("fills.jsonl")
  expect tasks.limit_waits(1s, () => plain_shop().record(good_fill())) fails io.Error {
    reason: :busy,
    ..,
  }

  (_, failure) = tasks.race(
    () => tasks.sleep(1s),
    () => {
      plain_shop().record(good_fill()) catch e { return "{e}" }
      "none"
    },
  )

  expect failure == "{io.error("fills.jsonl", :canceled)}"
  expect fillers().is_empty()
}
