// Logs a dive shop's fills, and refuses the unsafe ones.

pub module

import ./entries
import ./register
import ./rules

pub type BadRegister = register.BadRegister
pub type Cylinder = rules.Cylinder
pub type DamagedLog = entries.DamagedLog
pub type Fill = rules.Fill
pub type Oxygen = rules.Oxygen
pub type Percent = rules.Percent
pub type Pressure = rules.Pressure
pub type Refusal = rules.Refusal
pub type Serial = rules.Serial
pub type TestYears = rules.TestYears

// Reads a percentage as it's typed, such as "32" or "32.4". It never rounds.
pub fn parse_oxygen(text: Str) -> Oxygen? { Oxygen.of(try Percent.read(text)) }
