// Helpers that several files of tests share.

import time { Date }
import ./entries
import ./fills { CleaningRule, Files, Fill, Need, Oxygen, Refusal, Shop }

with fills

pub fn day(text: Str) -> Date { Date.read(text) else panic("that's a date") }

pub fn today() -> Date { day("2027-01-07") }

pub fn zeros(count: Size) -> Text { "\u{0}".repeat(count) }

// A safe fill for a cylinder AL-1001 that was tested on 2024-03-15 and takes 207 bar.
pub fn good_fill() -> Fill {
  Fill {
    date: today(),
    serial: "AL-1001",
    planned_oxygen: 32.0,
    analyzed_oxygen: 32.4,
    pressure: 200,
    filled_by: "Ann",
  }
}

pub fn fill_by(name: Str) -> Fill { Fill { ..good_fill(), filled_by: name } }

pub fn line_by(name: Str) -> Text { entries.line_for(fill_by(name)) }

pub fn blend_in(serial: Str, planned_oxygen: Oxygen, analyzed_oxygen: Oxygen) -> Fill {
  Fill { ..good_fill(), serial, planned_oxygen, analyzed_oxygen }
}

// A fill that was analyzed as planned.
pub fn fill_of(serial: Str, oxygen: Oxygen = 32.0, on: Str = "2027-01-07") -> Fill {
  Fill { ..blend_in(serial, oxygen, oxygen), date: day(on) }
}

// Its tests last five years, and its other rules are off.
pub fn plain_shop() -> Shop { Shop { register: "cylinders.csv", log: "fills.jsonl" } }

// It has every rule on.
pub fn strict_shop() -> Shop {
  Shop {
    ..plain_shop(),
    inspection_months: 12,
    cleaning: CleaningRule { oxygen_limit: 40.0, months: 12 },
  }
}

// Each cylinder is in another state of inspection and cleaning.
pub const upkeep_register = """
  serial,working_pressure,last_test,last_visual,oxygen_cleaned
  A,207,2024-03-15,2026-01-31,2026-06-01
  B,232,2024-03-15,2026-08-31,
  C,207,2026-09-10,2026-09-10,2026-09-09
  D,207,2022-01-07,,2026-12-01
  E,207,2026-09-10,2026-09-10,2026-09-10
  F,207,2024-03-15,2027-02-01,2026-01-07

  """

// Each of these puts the register in the fake files, and returns a shop.
pub fn open_shop(register: Str) -> Shop {
  Files.register = register
  plain_shop()
}

pub fn open_strict_shop(register: Str) -> Shop {
  Files.register = register
  strict_shop()
}

// Tries to record the fill in the fake files, and expects the log to change just if it isn't
// refused.
pub fn refusal_of(shop: Shop, fill: Fill) -> Refusal? {
  log = Files.log
  shop.record(fill) catch Refusal(reason) {
    expect Files.log == log
    return reason
  }

  expect Files.log == log + entries.line_for(fill)
  none
}

pub fn due_on(shop: Shop, date: Str) -> List<Text> {
  shop.due_for_test(day(date)).map(cylinder => cylinder.serial)
}

pub fn work_on(shop: Shop, date: Str) -> List<(Text, List<Need>)> {
  shop.service_list(day(date)).map(service => (service.cylinder.serial, service.needs))
}
