// A register and a log in memory, for the tests of programs that import this package. A test that
// says `with fills` gets them, and reaches them as `fills.Files.register` and `fills.Files.log`.

// With five-year tests, ST-2002 is due from 2024-06-01, and AL-1001 from 2029-03-15.
pub const sample_register = """
  serial,working_pressure,last_test
  AL-1001,207,2024-03-15
  ST-2002,232,2019-06-01

  """

// For a shop that has inspections or cleanings on. If both last 12 months, then on 2027-01-07
// AL-1001 is inspected but not clean, ST-2002 needs everything, and AL-3003 may take any oxygen.
pub const sample_service_register = """
  serial,working_pressure,last_test,last_visual,oxygen_cleaned
  AL-1001,207,2024-03-15,2026-08-31,
  ST-2002,232,2019-06-01,,2026-06-01
  AL-3003,207,2026-09-10,2026-09-10,2026-09-10

  """

// Each field is what the file holds, whatever path it's asked for by.
pub shared data FakeFiles { register: Text = sample_register, log: Text = "" }

pub FakeFiles is Files {
  fn read_register(self, _register: Path) -> Files.read_register { :ok(@register) }

  fn read_log(self, _log: Path) -> Files.read_log { :ok(copy @log.bytes) }

  fn append(edit self, _log: Path, fill: Fill) -> Files.append {
    lead_in = entries.lead_in(@log) catch damage { return :damaged(damage) }
    @log.add(lead_in + entries.line_for(fill))
    :done
  }
}

with Files = replaceable(FakeFiles {})
