// What a fill and a cylinder are, and when a fill is safe. Nothing here reads a file or a clock.

import csv
import json { Json }
import time { Date, YearMonth }

// A share of oxygen in percent, which is kept as a whole number of tenths.
pub type Oxygen = Percent where 0 <= it <= 100
pub type Percent = Decimal(1)

// In bar or in psi, whichever the shop's register uses.
pub type Pressure = Int where it > 0

pub type Serial = Text where not it.is_blank(), "can't be blank"

// How many years a hydrostatic test lasts. No two Dates are further apart than the upper limit.
pub type TestYears = Int where 1 <= it <= 9999

// How many months an inspection or a cleaning lasts.
pub type Months = Int where 1 <= it <= 120

// A fill with more oxygen than the limit needs a cleaning, which lasts for `months`.
pub data CleaningRule { oxygen_limit: Oxygen, months: Months }

// A shop's settings. A rule that's none is off.
pub data Policy {
  test_years: TestYears,
  inspection_months: Months? = none,
  cleaning: CleaningRule? = none,
}

pub data Cylinder {
  serial: Serial,
  working_pressure: Pressure,
  last_test: Date,

  // Each of these is none if its cell is blank, or its rule is off.
  last_visual: Date? = none,
  oxygen_cleaned: Date? = none,

  // If this is false, the register gives only the test's month, and last_test is its first day.
  is_test_day_known: Bool = true,
}

// This lets importers write cylinders as CSV. The register is read through types of its own.
pub Cylinder is csv.Csv {
  is_saved = true
  skip last_visual, oxygen_cleaned, is_test_day_known
}

// A cylinder that was tested on some day of the month `stamp`.
internal fn Cylinder.stamped(
  take serial: Serial,
  working_pressure: Pressure,
  stamp: YearMonth,
) -> Cylinder {
  Cylinder { serial, working_pressure, last_test: stamp.first_day(), is_test_day_known: false }
}

pub data Fill {
  date: Date,
  serial: Text,
  planned_oxygen: Oxygen,
  analyzed_oxygen: Oxygen,
  pressure: Pressure,
  filled_by: Text,
}

pub Fill is Json { is_saved = true }

// What goes into which cylinder, and when. It's all of a fill but who made it, which a check
// doesn't know.
pub data Blend {
  date: Date,
  serial: Str,
  planned_oxygen: Oxygen,
  analyzed_oxygen: Oxygen,
  pressure: Pressure,
}

fn Fill.blend(self) -> Blend {
  Blend {
    date: @date,
    serial: @serial,
    planned_oxygen: @planned_oxygen,
    analyzed_oxygen: @analyzed_oxygen,
    pressure: @pressure,
  }
}

// Why a cylinder's test, inspection or cleaning has to be done again.
pub type Lapse =
  | not_recorded
  | dated_later(date: Date)
  | expired(expiry: Date)
  | older_than_test(cleaned: Date, last_test: Date)  // Only a cleaning has this cause.
  | undone_by_due_test  // Only a cleaning on the service list has this one.

// `occasion` names the day that was asked about.
internal fn Lapse.describe(self, job: Str, occasion: Str) -> Text {
  match self {
    :not_recorded => "no {job} is recorded for the cylinder"
    :dated_later(date) => "the cylinder's last {job}, {date}, is after {occasion}"
    :expired(expiry) => "the cylinder's {job} expired on {expiry}"
    // Only a test whose day isn't known can undo a cleaning that isn't before last_test.
    :older_than_test(cleaned, last_test) if cleaned >= last_test =>
      "the cylinder's {job} of {cleaned} may be older than its test of {last_test.year_month()}"
    :older_than_test(cleaned, last_test) =>
      "the cylinder's {job} of {cleaned} is older than its test of {last_test}"
    :undone_by_due_test => "the test that's due will undo the cylinder's {job}"
  }
}

pub type Refusal =
  | unknown_cylinder
  | test_expired(expiry: Date)
  | tested_after_fill(last_test: Date)
  | inspection(cause: Lapse)
  | oxygen_off_plan(planned: Oxygen, analyzed: Oxygen)
  | cleaning(cause: Lapse)
  | over_pressure(working_pressure: Pressure)
  | no_filler

pub Refusal is Shown {
  fn text(self) -> Text {
    match self {
      :unknown_cylinder => "the cylinder isn't in the register"
      :test_expired(expiry) => "the cylinder's test expired on {expiry}"
      :tested_after_fill(last_test) => "the cylinder's last test, {last_test}, is after the fill"
      :inspection(cause) => cause.describe("visual inspection", "the fill")
      :oxygen_off_plan(planned, analyzed) =>
        "{analyzed}% oxygen is more than one point from the planned {planned}%"
      :cleaning(cause) => cause.describe("oxygen cleaning", "the fill")
      :over_pressure(limit) => "the pressure is over the cylinder's working pressure of {limit}"
      :no_filler => "the fill doesn't say who filled it"
    }
  }
}

const oxygen_tolerance: Percent = 1.0

// The first day on which the cylinder may not be filled, or none if that's after the year 9999.
pub fn Cylinder.test_expiry(self, test_years: TestYears) -> Date? {
  @last_test.plus_months(12 * test_years)
}

// The last day on which the test may have been done.
fn Cylinder.latest_test_day(self) -> Date {
  if @is_test_day_known { @last_test } else { @last_test.year_month().last_day() }
}

// Returns why work that was done on `date` doesn't count on `day`. `expiry` is none if it's after
// the year 9999.
//
// Work that's dated after `day` says nothing about that day. It may also be a mistyped year, which
// would otherwise keep the cylinder in service for decades.
fn lapse(date: Date, expiry: Date?, day: Date) -> Lapse? {
  if day < date { return :dated_later(date) }
  if expiry is some(first_day_out) and day >= first_day_out { return :expired(first_day_out) }
  none
}

// Returns none if the cylinder is in test.
internal fn Cylinder.test_lapse(self, day: Date, test_years: TestYears) -> Lapse? {
  claim (result is none) == is_in_test(self, day, test_years)

  lapse(@last_test, @test_expiry(test_years), day)
}

// Returns none if the inspection is current, or the shop doesn't ask for one.
internal fn Cylinder.inspection_lapse(self, day: Date, policy: Policy) -> Lapse? {
  claim (result is none) == passes_inspection_rule(self, day, policy)

  months = try policy.inspection_months
  inspected = @last_visual else return :not_recorded
  lapse(inspected, inspected.plus_months(months), day)
}

// Returns none if the cleaning is current. A hydrostatic test dirties the cylinder.
internal fn Cylinder.cleaning_lapse(self, day: Date, months: Months) -> Lapse? {
  claim (result is none) == is_clean(self, day, months)

  cleaned = @oxygen_cleaned else return :not_recorded
  if lapse(cleaned, cleaned.plus_months(months), day) is some(cause) { return cause }
  if cleaned < @latest_test_day() { return :older_than_test(cleaned, @last_test) }
  none
}

// Returns the first reason to refuse the fill, or none if it's safe.
pub fn refusal(fill: Fill, register: [Cylinder], policy: Policy) -> Refusal? {
  claim if result is none {
    any cylinder in register { allows(cylinder, fill, policy) }
  }

  claim if result is not none and has_unique_serials(register) {
    every cylinder in register { not allows(cylinder, fill, policy) }
  }

  // Whatever the calendar does, no diver gets a cylinder whose test is in the future or too old.
  claim if result is none {
    any cylinder in register {
      cylinder.serial == fill.serial
        and 0 <= fill.date.year - cylinder.last_test.year <= policy.test_years
    }
  }

  // Nor one that nobody has looked inside lately, if the shop asks for that.
  claim if result is none and policy.inspection_months is some(months) {
    any cylinder in register {
      cylinder.serial == fill.serial
        and cylinder.last_visual is some(inspected)
        and inspected <= fill.date
        and months_between(inspected, fill.date) <= months
    }
  }

  // And rich gas never meets what a test left behind, even if the plan was within the limit.
  claim if result is none
      and policy.cleaning is some(rule)
      and fill.analyzed_oxygen > rule.oxygen_limit {
    any cylinder in register {
      cylinder.serial == fill.serial
        and cylinder.oxygen_cleaned is some(cleaned)
        and cylinder.last_test <= cleaned <= fill.date
        and months_between(cleaned, fill.date) <= rule.months
    }
  }

  if refusals(fill.blend(), register, policy).first() is some(reason) { return reason }
  if fill.filled_by.is_blank() { :no_filler } else { none }
}

// Returns every reason to refuse the blend, whoever makes it, in the order that they're given.
pub fn refusals(blend: Blend, register: [Cylinder], policy: Policy) -> List<Refusal> {
  claim if result.is_empty() {
    any cylinder in register { allows_blend(cylinder, blend, policy) }
  }

  claim if not result.is_empty() and has_unique_serials(register) {
    every cylinder in register { not allows_blend(cylinder, blend, policy) }
  }

  cylinder =
    register.first_where(each => each.serial == blend.serial) else return [:unknown_cylinder]
  var reasons = List<Refusal>()
  if cylinder.test_lapse(blend.date, policy.test_years) is some(cause) {
    reasons.push(
      if cause is :expired(expiry) {
        :test_expired(expiry)
      } else {
        :tested_after_fill(cylinder.last_test)
      }
    )
  }

  if cylinder.inspection_lapse(blend.date, policy) is some(cause) {
    reasons.push(:inspection(cause))
  }

  if (blend.analyzed_oxygen - blend.planned_oxygen).abs() > oxygen_tolerance {
    reasons.push(:oxygen_off_plan(blend.planned_oxygen, blend.analyzed_oxygen))
  }

  if policy.cleaning is some(rule)
      and max(blend.planned_oxygen, blend.analyzed_oxygen) > rule.oxygen_limit
      and cylinder.cleaning_lapse(blend.date, rule.months) is some(cause) {
    reasons.push(:cleaning(cause))
  }

  if blend.pressure > cylinder.working_pressure {
    reasons.push(:over_pressure(cylinder.working_pressure))
  }

  reasons
}

// Returns the cylinders that can't be filled on `day` because of their test, oldest test first.
pub fn due_for_test(register: [Cylinder], day: Date, test_years: TestYears) -> List<Cylinder> {
  claim lists_due(result, register, day, test_years)
  claim every cylinder in result { result.count_of(cylinder) == register.count_of(cylinder) }
  claim every i in 1..result.size { result[i - 1].last_test <= result[i].last_test }

  register
    .filter(cylinder => cylinder.test_lapse(day, test_years) is not none)
    .sorted_by(cylinder => cylinder.last_test)
}

// Nobody is turned away over a test that the shop wasn't told to book.
pub proof fn refused_for_test_is_due(fill: Fill, register: [Cylinder], policy: Policy) {
  claim if refusal(fill, register, policy) is some(:test_expired(_) | :tested_after_fill(_)) {
    any due in due_for_test(register, fill.date, policy.test_years) { due.serial == fill.serial }
  }
}

// A test that's given as a month counts for all of that month, and until the same month begins
// `test_years` later. That's never longer than it would if its true day were written.
pub proof fn month_never_outlasts_true_day(dated: Cylinder, day: Date, test_years: TestYears) {
  spec stamped = with_month_only(dated)

  claim is_in_test(stamped, day, test_years)
    == (0 <= months_between(dated.last_test, day) < 12 * test_years)
  claim if dated.test_expiry(test_years) is some(true_expiry) {
    stamped.test_expiry(test_years) is some(expiry) and expiry <= true_expiry
  }

  spec tested = dated.last_test
  first_day_orders_by_month(tested.year, tested.month, day)
  first_day_orders_by_month(tested.year + test_years, tested.month, day)
}

// A day is before the first of a month just if it's in an earlier month.
proof fn first_day_orders_by_month(year: Int, month: Int, day: Date) {
  require 1 <= month <= 12

  claim (yyyymmdd(day.year, day.month, day.day) < yyyymmdd(year, month, 1))
    == (day.year * 12 + day.month < year * 12 + month)
}

// Once the test has been done, leaving out its day lets no fill through that the day would stop.
// So rich gas never meets what a test left behind, whichever day of the month it was on.
pub proof fn month_allows_no_more_than_true_day(dated: Cylinder, fill: Fill, policy: Policy) {
  claim if dated.last_test <= fill.date
      and refusal(fill, [with_month_only(dated)], policy) is none {
    refusal(fill, [Cylinder { ..dated, is_test_day_known: true }], policy) is none
  }
}

// The same cylinder, as it's read from a row that gives only the month of its test.
spec fn with_month_only(dated: Cylinder) -> Cylinder {
  Cylinder {
    ..Cylinder.stamped(dated.serial, dated.working_pressure, dated.last_test.year_month()),
    last_visual: dated.last_visual,
    oxygen_cleaned: dated.oxygen_cleaned,
  }
}

// The rules again, for claims. They share no arithmetic with the code that they judge.

pub spec fn allows(cylinder: Cylinder, fill: Fill, policy: Policy) -> Bool {
  Fill { date, serial, planned_oxygen, analyzed_oxygen, pressure, filled_by } = fill
  allows_blend(cylinder, Blend { date, serial, planned_oxygen, analyzed_oxygen, pressure }, policy)
    and not filled_by.is_blank()
}

spec fn allows_blend(cylinder: Cylinder, blend: Blend, policy: Policy) -> Bool {
  cylinder.serial == blend.serial
    and is_in_test(cylinder, blend.date, policy.test_years)
    and passes_inspection_rule(cylinder, blend.date, policy)
    and -10 <= blend.analyzed_oxygen.units - blend.planned_oxygen.units <= 10
    and passes_cleaning_rule(cylinder, blend, policy)
    and blend.pressure <= cylinder.working_pressure
}

// From the day of the test up to, but not including, its anniversary. A test on February 29 has
// that on February 28, unless it falls in a leap year.
pub spec fn is_in_test(cylinder: Cylinder, day: Date, test_years: Int) -> Bool {
  tested = cylinder.last_test
  year = tested.year + test_years
  is_leap_year = year % 4 == 0 and (year % 100 != 0 or year % 400 == 0)
  last = if tested.month == 2 and tested.day == 29 and not is_leap_year { 28 } else { tested.day }
  yyyymmdd(tested.year, tested.month, tested.day)
    <= yyyymmdd(day.year, day.month, day.day)
    < yyyymmdd(year, tested.month, last)
}

pub spec fn passes_inspection_rule(cylinder: Cylinder, day: Date, policy: Policy) -> Bool {
  months = policy.inspection_months else return true
  cylinder.last_visual is some(inspected) and is_current(inspected, months, day)
}

spec fn passes_cleaning_rule(cylinder: Cylinder, blend: Blend, policy: Policy) -> Bool {
  rule = policy.cleaning else return true
  limit = rule.oxygen_limit.units
  (blend.planned_oxygen.units <= limit and blend.analyzed_oxygen.units <= limit)
    or is_clean(cylinder, blend.date, rule.months)
}

pub spec fn is_clean(cylinder: Cylinder, day: Date, months: Int) -> Bool {
  cleaned = cylinder.oxygen_cleaned else return false
  tested = cylinder.last_test
  latest = if cylinder.is_test_day_known { tested.day } else { month_length(tested) }
  is_current(cleaned, months, day)
    and yyyymmdd(tested.year, tested.month, latest)
      <= yyyymmdd(cleaned.year, cleaned.month, cleaned.day)
}

// From `date` up to, but not including, the same day `months` later, or that month's last day.
spec fn is_current(date: Date, months: Int, day: Date) -> Bool {
  elapsed = months_between(date, day)
  (elapsed > 0 or (elapsed == 0 and day.day >= date.day))
    and (elapsed < months or (elapsed == months and day.day < min(date.day, month_length(day))))
}

spec fn months_between(from: Date, to: Date) -> Int {
  (to.year - from.year) * 12 + to.month - from.month
}

spec fn month_length(day: Date) -> Int {
  match day.month {
    2 => if day.year % 4 == 0 and (day.year % 100 != 0 or day.year % 400 == 0) { 29 } else { 28 }
    4 | 6 | 9 | 11 => 30
    else => 31
  }
}

pub spec fn lists_due(due: [Cylinder], register: [Cylinder], day: Date, test_years: Int) -> Bool {
  (every cylinder in register { due.has(cylinder) or is_in_test(cylinder, day, test_years) })
    and every cylinder in due {
      register.has(cylinder) and not is_in_test(cylinder, day, test_years)
    }
}

spec fn yyyymmdd(year: Int, month: Int, day: Int) -> Int { year * 10_000 + month * 100 + day }

pub spec fn has_unique_serials(register: [Cylinder]) -> Bool {
  every i in 0..register.size {
    every j in 0..i { register[i].serial != register[j].serial }
  }
}
