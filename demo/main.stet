// A morning at the fill station. Run it in this folder, where it reads cylinders.csv and adds to
// fills.jsonl.

import fills { CleaningRule, Fill, Shop }
import time { Date }

fn main() {
  shop = Shop {
    register: "cylinders.csv",
    log: "fills.jsonl",
    inspection_months: 12,
    cleaning: CleaningRule { oxygen_limit: 40.0, months: 12 },
  }

  today = Date { year: 2027, month: 1, day: 7 }
  for serial in ["AL-1001", "ST-2002", "AL-3003"] {
    reasons = shop.check(today, serial, planned_oxygen: 50.0, pressure: 200)
    if reasons.is_empty() { Console.print("Go ahead with 50% in {serial}") }
    for reason in reasons { Console.print("No 50% in {serial}: {reason}") }
  }

  nitrox = Fill {
    date: today,
    serial: "AL-1001",
    planned_oxygen: 32.0,
    analyzed_oxygen: 32.4,
    pressure: 200,
    filled_by: "Ann",
  }

  too_rich = Fill { ..nitrox, analyzed_oxygen: 33.1 }
  out_of_test = Fill { ..nitrox, serial: "ST-2002" }
  not_clean = Fill { ..nitrox, planned_oxygen: 40.0, analyzed_oxygen: 40.1 }
  for fill in [nitrox, too_rich, out_of_test, not_clean] {
    shop.record(fill) catch fills.Refusal(reason) {
      Console.print("Refused {fill.serial}: {reason}")
      continue
    }

    Console.print("Accepted {fill.serial}")
  }

  for fill in shop.fills_of("AL-1001") {
    Console.print("{fill.serial} got {fill.analyzed_oxygen}% from {fill.filled_by} on {fill.date}")
  }

  for cylinder in shop.due_for_test(today) {
    Console.print("{cylinder.serial} is due. It was last tested on {cylinder.last_test}")
  }

  for service in shop.service_list(today) {
    for need in service.needs {
      job = match need {
        :test(_) => "Test"
        :inspection(_) => "Inspect"
        :cleaning(_) => "Clean"
      }

      Console.print("{job} {service.cylinder.serial}: {need}")
    }
  }
}
