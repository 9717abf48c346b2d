// Logs a dive shop's fills, and refuses the unsafe ones.

pub module
