// Compares the shop's calls with a slow model of the rules, on dates that are close to their
// limits.

import time { Date }
import ./fills { CleaningRule, Files, Fill, Lapse, Need, Percent, Refusal, Shop }
import ./helpers { day, plain_shop, refusal_of, work_on }

with fills

// A date that's some months before the day in question, give or take a few days.
type MonthsAgo = Int where 0 <= it <= 13
type Nudge = Int where -2 <= it <= 2
data Ago { months: MonthsAgo, days: Nudge }

type ShortMonths = Int where 1 <= it <= 13
type TenthsOff = Int where -11 <= it <= 11
data Row { test: Ago, is_test_a_month: Bool, visual: Ago?, cleaned: Ago? }

// The limit is 40.0%, the working pressure is 207, and a test lasts one year.
data Attempt { plan: Nudge, analysis: TenthsOff, pressure: Nudge, has_filler: Bool }

table Today | date: Str {
  new_year  | "2027-01-01"
  february  | "2027-02-28"
  leap_day  | "2028-02-29"
  march     | "2029-03-01"
  april     | "2027-04-30"
  december  | "2027-12-31"
}

fn Ago.before(self, today: Date) -> Date {
  today.plus_months(-@months)?.plus_days(@days) else panic("that's a date")
}

fn cell(ago: Ago?, today: Date) -> Text { ago.map(known => "{known.before(today)}") else "" }

fn Row.test_cell(self, today: Date) -> Text {
  date = "{@test.before(today)}"
  if @is_test_a_month { date.cut_last('-').0 } else { date }
}

// Every day on which the test may have been done, in order.
fn Row.test_days(self, today: Date) -> List<Date> {
  date = @test.before(today)
  if not @is_test_a_month { return [date] }

  var days = List<Date>()
  for day_of_month in 1..=31 {
    if Date.of(date.year, date.month, day_of_month) is some(possible) { days.push(possible) }
  }

  days
}

// Steps through the months, and then back to a day that the last one has.
fn expiry_of(date: Date, months: Int) -> Date {
  var year: Int = date.year, month: Int = date.month
  for _ in 0..months {
    if month == 12 { year += 1 }
    month = month % 12 + 1
  }

  for day_of_month in reverse 1..=date.day {
    if Date.of(year, month, day_of_month) is some(expiry) { return expiry }
  }

  panic("every month has a first day")
}

fn cause_for(ago: Ago?, months: Int, today: Date) -> Lapse? {
  date = ago?.before(today) else return :not_recorded
  cause_of_date(date, months, today)
}

fn test_cause(row: Row, today: Date) -> Lapse? { cause_of_date(row.test_days(today)[0], 12, today) }

fn cause_of_date(date: Date, months: Int, today: Date) -> Lapse? {
  expiry = expiry_of(date, months)
  if date > today { :dated_later(date) } else if expiry <= today { :expired(expiry) } else { none }
}

fn cleaning_cause(row: Row, months: Int, today: Date) -> Lapse? {
  if cause_for(row.cleaned, months, today) is some(cause) { return cause }
  cleaned = try row.cleaned?.before(today)
  days = row.test_days(today)
  if days.any(tested => tested > cleaned) { :older_than_test(cleaned, days[0]) } else { none }
}

fn expected_reasons(shop: Shop, row: Row, fill: Fill) -> List<Refusal> {
  var reasons = List<Refusal>()
  test_lapse = test_cause(row, fill.date)
  if test_lapse is some(:dated_later(date)) { reasons.push(:tested_after_fill(date)) }
  if test_lapse is some(:expired(expiry)) { reasons.push(:test_expired(expiry)) }
  if shop.inspection_months is some(months)
      and cause_for(row.visual, months, fill.date) is some(cause) {
    reasons.push(:inspection(cause))
  }

  if (fill.planned_oxygen.units - fill.analyzed_oxygen.units).abs() > 10 {
    reasons.push(:oxygen_off_plan(fill.planned_oxygen, fill.analyzed_oxygen))
  }

  if shop.cleaning is some(rule)
      and (fill.planned_oxygen.units > 400 or fill.analyzed_oxygen.units > 400)
      and cleaning_cause(row, rule.months, fill.date) is some(cause) {
    reasons.push(:cleaning(cause))
  }

  if fill.pressure > 207 { reasons.push(:over_pressure(207)) }
  if fill.filled_by == "" { reasons.push(:no_filler) }
  reasons
}

fn expected_needs(shop: Shop, row: Row, today: Date) -> List<Need> {
  var needs = List<Need>()
  if test_cause(row, today) is some(cause) { needs.push(:test(cause)) }
  is_test_due = not needs.is_empty()
  if shop.inspection_months is some(months)
      and cause_for(row.visual, months, today) is some(cause) {
    needs.push(:inspection(cause))
  }

  rule = shop.cleaning else return needs
  match cleaning_cause(row, rule.months, today) {
    some(:not_recorded) => {}
    some(cause) => needs.push(:cleaning(cause))
    none => if is_test_due { needs.push(:cleaning(:undone_by_due_test)) }
  }

  needs
}

test "fills, checks and the service list all agree with the model" (
  which_day: Today,
  inspection_months: ShortMonths?,
  cleaning_months: ShortMonths?,
  rows: List<(Row, Attempt)>,
) {
  today = day(which_day.date)
  cleaning = cleaning_months.map(months => CleaningRule { oxygen_limit: 40.0, months })
  shop = Shop { ..plain_shop(), test_years: 1, inspection_months, cleaning }

  var register = "serial,working_pressure,last_test,last_visual,oxygen_cleaned\n"
  for number, (row, _) in rows {
    register.add("A{number},207,{row.test_cell(today)},")
    register.add("{cell(row.visual, today)},{cell(row.cleaned, today)}\n")
  }

  Files.register = register
  var work = List<(Text, List<Need>)>()
  for number, (row, attempt) in rows {
    as_planned = Fill {
      date: today,
      serial: "A{number}",
      planned_oxygen: Percent.units(400 + attempt.plan),
      analyzed_oxygen: Percent.units(400 + attempt.plan),
      pressure: 207 + attempt.pressure,
      filled_by: "Ann",
    }

    reasons = shop.check(today, as_planned.serial, as_planned.planned_oxygen, as_planned.pressure)
    expect reasons == expected_reasons(shop, row, as_planned)
    expect refusal_of(shop, as_planned) == reasons.first()

    fill = Fill {
      ..as_planned,
      analyzed_oxygen: Percent.units(400 + attempt.plan + attempt.analysis),
      filled_by: if attempt.has_filler { "Ann" } else { "" },
    }

    expect refusal_of(shop, fill) == expected_reasons(shop, row, fill).first()

    needs = expected_needs(shop, row, today)
    if not needs.is_empty() { work.push((fill.serial, needs)) }
  }

  expect work_on(shop, which_day.date) == work
}
