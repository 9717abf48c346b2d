// A morning at the fill station. Run it in this folder, where it reads cylinders.csv and adds to
// fills.jsonl.

import fills { Fill, Shop }
import time { Date }

fn main() {
  shop = Shop { register: "cylinders.csv", log: "fills.jsonl" }
  today = Date { year: 2027, month: 1, day: 7 }
  nitrox = Fill {
    date: today,
    serial: "AL-1001",
    planned_oxygen: 32.0,
    analyzed_oxygen: 32.4,
    pressure: 200,
    filled_by: "Ann",
  }

  too_rich = Fill { ..nitrox, analyzed_oxygen: 33.1 }
  out_of_test = Fill { ..nitrox, serial: "ST-2002" }
  for fill in [nitrox, too_rich, out_of_test] {
    shop.record(fill) catch fills.Refusal(reason) {
      Console.print("Refused {fill.serial}: {reason}")
      continue
    }

    Console.print("Accepted {fill.serial}")
  }

  for fill in shop.fills_of("AL-1001") {
    Console.print("{fill.serial} got {fill.analyzed_oxygen}% from {fill.filled_by} on {fill.date}")
  }

  for cylinder in shop.due_for_test(today) {
    Console.print("{cylinder.serial} is due. It was last tested on {cylinder.last_test}")
  }
}
