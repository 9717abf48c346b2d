// Logs a dive shop's fills, and refuses the unsafe ones.

pub module

import io
import time { Date }
import ./disk
import ./entries
import ./log_spec
import ./register as register_file
import ./rules
import ./service

pub type BadRegister = register_file.BadRegister
pub type CleaningRule = rules.CleaningRule
pub type Cylinder = rules.Cylinder
pub type DamagedLog = entries.DamagedLog
pub type Fill = rules.Fill
pub type Lapse = rules.Lapse
pub type Months = rules.Months
pub type Need = service.Need
pub type Oxygen = rules.Oxygen
pub type Percent = rules.Percent
pub type Pressure = rules.Pressure
pub type Refusal = rules.Refusal
pub type Serial = rules.Serial
pub type Service = service.Service
pub type TestYears = rules.TestYears

// A shop's two files, and its settings. It holds only the files' paths, so each call sees them as
// they are then.
pub data Shop {
  register: Path,
  log: Path,
  test_years: TestYears = 5,

  // If this is given, every fill needs a visual inspection, which lasts this long.
  inspection_months: Months? = none,

  // If this is given, a fill with more oxygen than its limit needs an oxygen cleaning.
  cleaning: CleaningRule? = none,
}

fn Shop.policy(self) -> rules.Policy {
  // The claims below judge by this policy, so they'd miss a setting that it dropped.
  claim result.test_years == @test_years
  claim result.inspection_months == @inspection_months
  claim result.cleaning == @cleaning

  rules.Policy {
    test_years: @test_years,
    inspection_months: @inspection_months,
    cleaning: @cleaning,
  }
}

// All that the package does to files. No operation writes the register, or rewrites the log.
pub port Files {
  read_register(register: Path) reads register within forever -> ok(Text) | failed(io.Error)

  // A log that's missing from its folder has no fills yet, so it reads as empty.
  read_log(log: Path) reads log within forever -> ok(List<u8>) | failed(io.Error)

  // Creates the log if it's missing, unless its name is a link. The entry is on the disk once this
  // answers `done`.
  internal append(log: Path, fill: Fill) writes log, keeps within forever
    -> done | damaged(DamagedLog) | failed(io.Error)
}

default Files = disk.DiskFiles {}

// `append` logs whatever it's given. Importers can't call it, and here only `record` does.
claim never uses Files.append except [Shop.record]

// Adds the fill to the log if it's safe, and otherwise fails with a Refusal.
//
// After an io.Error the fill may still be in the log, so look there before you record it again.
pub fn Shop.record(self, fill: Fill) fails Refusal | BadRegister | DamagedLog | io.Error
    uses Files.read_register, Files.append {
  // Only this fill is logged, and only if a cylinder in the register allows it.
  claim before Files.append(log, logged) {
    log == @log
      and logged == fill
      and any Shop.cylinders returned cylinders {
        any cylinder in cylinders { rules.allows(cylinder, logged, @policy()) }
      }
  }

  claim before Files.read_register(path) { path == @register }
  claim Files.append.calls.size <= 1
  claim succeeds == Files.append returned :done

  // A fill that the register allows always reaches the log.
  claim after Shop.cylinders returned cylinders {
    Files.append called
      or every cylinder in cylinders { not rules.allows(cylinder, fill, @policy()) }
  }

  // A refusal writes nothing, and is never given for a fill that the register allows.
  claim if fails Refusal(_) or fails BadRegister(_) { Files.append never called }
  claim if fails Refusal(_) {
    any Shop.cylinders returned cylinders {
      every cylinder in cylinders { not rules.allows(cylinder, fill, @policy()) }
    }
  }

  if rules.refusal(fill, @cylinders(), @policy()) is some(reason) { fail reason }

  answer = Files.append(@log, fill)
  match answer {
    :done => {}
    :damaged(damage) => fail damage
    :failed(error) => fail error
    :timed_out | :canceled | :malformed => fail disk.wait_error(@log, answer.name)
  }
}

// Returns every reason why this fill would be refused if it were analyzed as planned, so that it
// can be asked before the gas goes in. No reasons means go ahead. `record` still checks it afresh.
pub fn Shop.check(
  self,
  date: Date,
  serial: Str,
  planned_oxygen: Oxygen,
  pressure: Pressure,
) -> List<Refusal> fails BadRegister | io.Error uses Files.read_register {
  claim before Files.read_register(path) { path == @register }
  claim succeeds == Shop.cylinders returned _

  // It finds nothing just if the register allows that fill, whoever makes it. That's when `record`
  // doesn't refuse it.
  claim every fill: Fill {
    if succeeds
        and fill.date == date
        and fill.serial == serial
        and fill.planned_oxygen == planned_oxygen
        and fill.analyzed_oxygen == planned_oxygen
        and fill.pressure == pressure
        and not fill.filled_by.is_blank() {
      any Shop.cylinders returned cylinders {
        result.is_empty() == any cylinder in cylinders { rules.allows(cylinder, fill, @policy()) }
      }
    }
  }

  as_planned = rules.Blend {
    date,
    serial,
    planned_oxygen,
    analyzed_oxygen: planned_oxygen,
    pressure,
  }

  rules.refusals(as_planned, @cylinders(), @policy())
}

// Returns a cylinder's fills in the order that they were recorded, even if it has since left the
// register.
pub fn Shop.fills_of(self, serial: Str) -> List<Fill> fails DamagedLog | io.Error
    uses Files.read_log {
  claim before Files.read_log(path) { path == @log }
  claim Files.read_log.calls.size == 1
  claim if succeeds {
    any Files.read_log returned answer {
      answer is :ok(file)
        and result
          == log_spec.all_fills(log_spec.after_bom(file)).filter(fill => fill.serial == serial)
        and log_spec.skips_only_tears(log_spec.after_bom(file).parts('\n'))
    }
  }

  // A log that can be read, and has no bad line, is always listed.
  claim if fails io.Error(_) { (Files.read_log never returned :ok(_)) }
  claim if fails DamagedLog(damage) {
    any Files.read_log returned answer {
      answer is :ok(file) and log_spec.points_at_bad_line(damage, log_spec.after_bom(file))
    }
  }

  answer = Files.read_log(@log)
  match answer {
    :ok(contents) => entries.list_fills(serial, contents)
    :failed(error) => fail error
    :timed_out | :canceled | :malformed => fail disk.wait_error(@log, answer.name)
  }
}

// Returns the cylinders that can't be filled on `day` because of their test, oldest test first. To
// plan ahead, pass a day in the future.
pub fn Shop.due_for_test(self, day: Date) -> List<Cylinder> fails BadRegister | io.Error
    uses Files.read_register {
  claim before Files.read_register(path) { path == @register }
  claim succeeds == Shop.cylinders returned _
  claim if succeeds {
    any Shop.cylinders returned cylinders {
      rules.lists_due(result, cylinders, day, @test_years)
        and every cylinder in result { result.count_of(cylinder) == cylinders.count_of(cylinder) }
    }
  }

  claim if succeeds {
    every i in 1..result.size { result[i - 1].last_test <= result[i].last_test }
  }

  rules.due_for_test(@cylinders(), day, @test_years)
}

// Returns each cylinder that needs work on `day`, in the register's order, with all that it needs.
pub fn Shop.service_list(self, day: Date) -> List<Service> fails BadRegister | io.Error
    uses Files.read_register {
  claim before Files.read_register(path) { path == @register }
  claim succeeds == Shop.cylinders returned _
  claim if succeeds {
    any Shop.cylinders returned cylinders { service.lists_work(result, cylinders, day, @policy()) }
  }

  service.list(@cylinders(), day, @policy())
}

// Returns every cylinder in the register, in its order.
pub fn Shop.cylinders(self) -> List<Cylinder> fails BadRegister | io.Error
    uses Files.read_register {
  claim before Files.read_register(path) { path == @register }
  claim if succeeds { rules.has_unique_serials(result) }
  claim if succeeds {
    any Files.read_register returned answer {
      answer is :ok(text)
        and register_file.parse(
          text,
          @inspection_months is not none,
          @cleaning is not none,
        ) returned result
    }
  }

  // A register that can be read and parsed is always returned.
  claim Files.read_register.calls.size == 1
  claim if fails io.Error(_) { (Files.read_register never returned :ok(_)) }
  claim if fails BadRegister(_) { register_file.parse failed _ }

  answer = Files.read_register(@register)
  match answer {
    :ok(text) => register_file.parse(
      text,
      with_inspections: @inspection_months is not none,
      with_cleanings: @cleaning is not none,
    )
    :failed(error) => fail error
    :timed_out | :canceled | :malformed => fail disk.wait_error(@register, answer.name)
  }
}

// Reads a percentage as it's typed, such as "32" or "32.4". It never rounds.
pub fn parse_oxygen(text: Str) -> Oxygen? { Oxygen.of(try Percent.read(text)) }
