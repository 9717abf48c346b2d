// Which cylinders are due for a test, and in what order.

import io
import ./disk_helpers { disk_with_register, register }
import ./fills { Shop }
import ./helpers { due_on, good_fill, plain_shop }

with Fs, Disk, FileInfo, FileControl = disk_with_register()

test "a cylinder is due from the day that its test expires, and the oldest test comes first" {
  io.save("cylinders.csv", register + "C,232,2022-01-08\nB,232,2019-05-05\nA,232,2022-01-08\n")
  expect due_on(plain_shop(), "2027-01-07") == ["B"]
  expect due_on(plain_shop(), "2027-01-08") == ["B", "C", "A"]
  expect due_on(Shop { ..plain_shop(), test_years: 1 }, "2027-01-07") == ["B", "C", "A", "AL-1001"]
}

test "a cylinder whose test date was mistyped into the future is refused, and listed as due" {
  io.save("cylinders.csv", register.replace("2024", "2042"))
  expect plain_shop().record(good_fill()) fails :tested_after_fill(_)
  expect due_on(plain_shop(), "2027-01-07") == ["AL-1001"]
}
