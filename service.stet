// Which cylinders need a test, an inspection or a cleaning, and why.

import time { Date }
import ./rules { Cylinder, Lapse, Policy }

pub type Need = test(cause: Lapse) | inspection(cause: Lapse) | cleaning(cause: Lapse)

pub Need is Shown {
  fn text(self) -> Text {
    match self {
      :test(cause) => cause.describe("test", "that day")
      :inspection(cause) => cause.describe("visual inspection", "that day")
      :cleaning(cause) => cause.describe("oxygen cleaning", "that day")
    }
  }
}

// A cylinder and all that it needs: its test, then its inspection, then its cleaning.
pub data Service { cylinder: Cylinder, needs: List<Need> }

// Returns the cylinders that need work on `day`, in the register's order.
pub fn list(register: [Cylinder], day: Date, policy: Policy) -> List<Service> {
  register
    .map(cylinder => Service { cylinder, needs: needs_of(cylinder, day, policy) })
    .filter(service => not service.needs.is_empty())
}

fn needs_of(cylinder: Cylinder, day: Date, policy: Policy) -> List<Need> {
  var needs = List<Need>()
  test_lapse = rules.lapse(cylinder.last_test, 12 * policy.test_years, day)
  if test_lapse is some(cause) { needs.push(:test(cause)) }
  if cylinder.inspection_lapse(day, policy) is some(cause) { needs.push(:inspection(cause)) }

  // A cylinder that was never cleaned isn't in oxygen service.
  if policy.cleaning is some(rule) and cylinder.oxygen_cleaned is not none {
    if cylinder.cleaning_lapse(day, rule.months) is some(cause) {
      needs.push(:cleaning(cause))
    } else if test_lapse is not none {
      needs.push(:cleaning(:undone_by_due_test))
    }
  }

  needs
}
