// What a fill and a cylinder are, and when a fill is safe. Nothing here reads a file or a clock.

import csv
import json { Json }
import time { Date }

// A share of oxygen in percent, which is kept as a whole number of tenths.
pub type Oxygen = Percent where 0 <= it <= 100
pub type Percent = Decimal(1)

// In bar or in psi, whichever the shop's register uses.
pub type Pressure = Int where it > 0

pub type Serial = Text where not it.is_blank(), "can't be blank"

// How many years a hydrostatic test lasts. No two Dates are further apart than the upper limit.
pub type TestYears = Int where 1 <= it <= 9999

pub data Cylinder { serial: Serial, working_pressure: Pressure, last_test: Date }
pub Cylinder is csv.Csv { is_saved = true }

pub data Fill {
  date: Date,
  serial: Text,
  planned_oxygen: Oxygen,
  analyzed_oxygen: Oxygen,
  pressure: Pressure,
  filled_by: Text,
}

pub Fill is Json { is_saved = true }

pub type Refusal =
  | unknown_cylinder
  | test_expired(expiry: Date)
  | tested_after_fill(last_test: Date)
  | oxygen_off_plan(planned: Oxygen, analyzed: Oxygen)
  | over_pressure(working_pressure: Pressure)
  | no_filler

pub Refusal is Shown {
  fn text(self) -> Text {
    match self {
      :unknown_cylinder => "the cylinder isn't in the register"
      :test_expired(expiry) => "the cylinder's test expired on {expiry}"
      :tested_after_fill(last_test) => "the cylinder's last test, {last_test}, is after the fill"
      :oxygen_off_plan(planned, analyzed) =>
        "{analyzed}% oxygen is more than one point from the planned {planned}%"
      :over_pressure(limit) => "the pressure is over the cylinder's working pressure of {limit}"
      :no_filler => "the fill doesn't say who filled it"
    }
  }
}

const oxygen_tolerance: Percent = 1.0

// The first day on which the cylinder may not be filled, or none if that's after the year 9999.
pub fn Cylinder.test_expiry(self, test_years: TestYears) -> Date? {
  @last_test.plus_months(12 * test_years)
}

// A test that's dated after `day` says nothing about that day. It may also be a mistyped year,
// which would otherwise keep the cylinder in service for decades.
fn Cylinder.test_refusal(self, day: Date, test_years: TestYears) -> Refusal? {
  claim (result is none) == is_in_test(self, day, test_years)

  if day < @last_test { return :tested_after_fill(@last_test) }
  if @test_expiry(test_years) is some(expiry) and day >= expiry { return :test_expired(expiry) }
  none
}

// Returns the first reason to refuse the fill, or none if it's safe.
pub fn refusal(fill: Fill, register: [Cylinder], test_years: TestYears) -> Refusal? {
  claim if result is none {
    any cylinder in register { allows(cylinder, fill, test_years) }
  }

  claim if result is not none and has_unique_serials(register) {
    every cylinder in register { not allows(cylinder, fill, test_years) }
  }

  // Whatever the calendar does, no diver gets a cylinder whose test is in the future or too old.
  claim if result is none {
    any cylinder in register {
      cylinder.serial == fill.serial and 0 <= fill.date.year - cylinder.last_test.year <= test_years
    }
  }

  cylinder = register.first_where(each => each.serial == fill.serial) else return :unknown_cylinder
  if cylinder.test_refusal(fill.date, test_years) is some(reason) { return reason }
  if (fill.analyzed_oxygen - fill.planned_oxygen).abs() > oxygen_tolerance {
    return :oxygen_off_plan(fill.planned_oxygen, fill.analyzed_oxygen)
  }

  if fill.pressure > cylinder.working_pressure { return :over_pressure(cylinder.working_pressure) }
  if fill.filled_by.is_blank() { return :no_filler }
  none
}

// Returns the cylinders that can't be filled on `day` because of their test, oldest test first.
pub fn due_for_test(register: [Cylinder], day: Date, test_years: TestYears) -> List<Cylinder> {
  claim lists_due(result, register, day, test_years)
  claim every cylinder in result { result.count_of(cylinder) == register.count_of(cylinder) }
  claim every i in 1..result.size { result[i - 1].last_test <= result[i].last_test }

  register
    .filter(cylinder => cylinder.test_refusal(day, test_years) is not none)
    .sorted_by(cylinder => cylinder.last_test)
}

// Nobody is turned away over a test that the shop wasn't told to book.
pub proof fn refused_for_test_is_due(fill: Fill, register: [Cylinder], test_years: TestYears) {
  claim if refusal(fill, register, test_years) is some(:test_expired(_) | :tested_after_fill(_)) {
    any due in due_for_test(register, fill.date, test_years) { due.serial == fill.serial }
  }
}

// The rules again, for claims. They share no arithmetic with the code that they judge.

pub spec fn allows(cylinder: Cylinder, fill: Fill, test_years: Int) -> Bool {
  cylinder.serial == fill.serial
    and is_in_test(cylinder, fill.date, test_years)
    and -10 <= fill.analyzed_oxygen.units - fill.planned_oxygen.units <= 10
    and fill.pressure <= cylinder.working_pressure
    and not fill.filled_by.is_blank()
}

// From the day of the test up to, but not including, its anniversary. A test on February 29 has
// that on February 28, unless it falls in a leap year.
spec fn is_in_test(cylinder: Cylinder, day: Date, test_years: Int) -> Bool {
  tested = cylinder.last_test
  year = tested.year + test_years
  is_leap_year = year % 4 == 0 and (year % 100 != 0 or year % 400 == 0)
  last = if tested.month == 2 and tested.day == 29 and not is_leap_year { 28 } else { tested.day }
  yyyymmdd(tested.year, tested.month, tested.day)
    <= yyyymmdd(day.year, day.month, day.day)
    < yyyymmdd(year, tested.month, last)
}

pub spec fn lists_due(due: [Cylinder], register: [Cylinder], day: Date, test_years: Int) -> Bool {
  (every cylinder in register { due.has(cylinder) or is_in_test(cylinder, day, test_years) })
    and every cylinder in due {
      register.has(cylinder) and not is_in_test(cylinder, day, test_years)
    }
}

spec fn yyyymmdd(year: Int, month: Int, day: Int) -> Int { year * 10_000 + month * 100 + day }

pub spec fn has_unique_serials(register: [Cylinder]) -> Bool {
  every i in 0..register.size {
    every j in 0..i { register[i].serial != register[j].serial }
  }
}
