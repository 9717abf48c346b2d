// Which cylinders need a test, an inspection or a cleaning, and why.

import time { Date }
import ./rules { Blend, Cylinder, Lapse, Policy, Refusal }

pub type Need = test(cause: Lapse) | inspection(cause: Lapse) | cleaning(cause: Lapse)

pub Need is Shown {
  fn text(self) -> Text {
    match self {
      :test(cause) => cause.describe("test", "that day")
      :inspection(cause) => cause.describe("visual inspection", "that day")
      :cleaning(cause) => cause.describe("oxygen cleaning", "that day")
    }
  }
}

// A cylinder and all that it needs: its test, then its inspection, then its cleaning.
pub data Service { cylinder: Cylinder, needs: List<Need> }

// Returns the cylinders that need work on `day`, in the register's order.
pub fn list(register: [Cylinder], day: Date, policy: Policy) -> List<Service> {
  claim lists_work(result, register, day, policy)

  register
    .map(cylinder => Service { cylinder, needs: needs_of(cylinder, day, policy) })
    .filter(service => not service.needs.is_empty())
}

fn needs_of(cylinder: Cylinder, day: Date, policy: Policy) -> List<Need> {
  claim result.map(need => job_of(need)) == jobs_for(cylinder, day, policy)

  var needs = List<Need>()
  test_lapse = cylinder.test_lapse(day, policy.test_years)
  if test_lapse is some(cause) { needs.push(:test(cause)) }
  if cylinder.inspection_lapse(day, policy) is some(cause) { needs.push(:inspection(cause)) }

  // A cylinder that was never cleaned isn't in oxygen service.
  if policy.cleaning is some(rule) and cylinder.oxygen_cleaned is not none {
    if cylinder.cleaning_lapse(day, rule.months) is some(cause) {
      needs.push(:cleaning(cause))
    } else if test_lapse is not none {
      needs.push(:cleaning(:undone_by_due_test))
    }
  }

  needs
}

// Nobody is turned away over work that the shop wasn't told to book, and the cause is the same.
pub proof fn refused_is_listed(blend: Blend, register: [Cylinder], policy: Policy) {
  claim every reason in rules.refusals(blend, register, policy) {
    if need_behind(reason) is some(need) {
      any service in list(register, blend.date, policy) {
        service.cylinder.serial == blend.serial and service.needs.has(need)
      }
    }
  }

  if register.first_where(each => each.serial == blend.serial) is some(cylinder) {
    needs = needs_of(cylinder, blend.date, policy)
    prove every reason in rules.refusals(blend, register, policy) {
      if need_behind(reason) is some(need) { needs.has(need) }
    }

    prove needs.is_empty() or list(register, blend.date, policy).has(Service { cylinder, needs })
  }
}

// The rules again, for claims.

spec fn need_behind(reason: Refusal) -> Need? {
  match reason {
    :test_expired(expiry) => :test(:expired(expiry))
    :tested_after_fill(last_test) => :test(:dated_later(last_test))
    :inspection(cause) => :inspection(cause)
    :cleaning(:not_recorded) => none
    :cleaning(cause) => :cleaning(cause)
    :unknown_cylinder | :oxygen_off_plan(_, _) | :over_pressure(_) | :no_filler => none
  }
}

pub spec fn lists_work(work: [Service], register: [Cylinder], day: Date, policy: Policy) -> Bool {
  work.map(service => service.cylinder)
      == register.filter(cylinder => jobs_for(cylinder, day, policy).size > 0)
    and every service in work {
      service.needs.map(need => job_of(need)) == jobs_for(service.cylinder, day, policy)
    }
}

spec type Job = test | inspection | cleaning

spec fn job_of(need: Need) -> Job {
  match need {
    :test(_) => :test
    :inspection(_) => :inspection
    :cleaning(_) => :cleaning
  }
}

spec fn jobs_for(cylinder: Cylinder, day: Date, policy: Policy) -> [Job] {
  needs_test = not rules.is_in_test(cylinder, day, policy.test_years)
  needs_inspection = not rules.passes_inspection_rule(cylinder, day, policy)
  needs_cleaning = policy.cleaning is some(rule)
    and cylinder.oxygen_cleaned is not none
    and (needs_test or not rules.is_clean(cylinder, day, rule.months))
  only_if(needs_test, :test)
    + only_if(needs_inspection, :inspection)
    + only_if(needs_cleaning, :cleaning)
}

spec fn only_if(is_needed: Bool, job: Job) -> [Job] {
  if is_needed { [job] } else { [] }
}
