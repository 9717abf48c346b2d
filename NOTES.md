# Notes

## Rules that must always hold
1. No cylinder is filled on or after the day that its test expires, counted from the day that's written in the register.
2. No fill is accepted whose analyzed oxygen is more than one percentage point from the plan.
3. No cylinder is filled past its working pressure, or without being in the register.
4. Where the shop has these rules on, no fill is accepted without a current inspection, and none whose planned or analyzed oxygen is above the limit without a current cleaning.
5. A refused fill changes neither the register nor the log.
6. A fill that was accepted is in the log, once, and no later fill alters or moves it.
7. A check finds no reason exactly when the same fill, analyzed as planned and with a named filler, wouldn't be refused. Checking changes no file.
8. A cylinder that would be refused for its test, its inspection or a recorded cleaning is on that day's service list for it. If it's for its test, it's on the due list too.
9. A test that's given as a month never expires later than it would if its true day were written.
10. Every row of the register that isn't empty is one line and one cylinder, with that line's own serial, pressure and test, or else the register is refused.
11. Recording never starts a new log through a link to nothing. This has one limit: a linked file that vanishes in the instant between the look at the link and the open may be created afresh.
12. A full date is read in the same forms, and as the same day, in all three columns of dates.

## Other rules

### Fills
- One test interval covers the whole register, and so does one for inspections and one for cleanings.
- A hydrostatic test isn't an inspection, and doesn't cancel one.
- The working pressure has no allowance for a hot fill or a "+" rating.
- The register has only the last test, inspection and cleaning, so a fill from before one that it needs can't be entered late.
- A fill that waits for another writer is judged by the register as it was before the wait.
- Two identical fills are two entries.
- A cylinder's fills are still listed after it has left the register.

### The register
- It's read afresh for each call. One bad row, or a serial that's listed twice, fails every call that reads it until it's mended. While a rule is on, a bad date in its column does too, even for a call that doesn't need that date.
- Only its first fault is reported. So an earlier bad row, or an earlier fault on the same line, is given in place of a line break inside quotes.
- Its column names may be in any case. Spaces and tabs around its cells are ignored, and so are rows that have only spaces and commas.
- A register that was cut short can pass for whole, if it ends after a row or a full date has been cut to a month.
- Rows for `AL-1001`, `al-1001` and `AL-1001` with a no-break space after it are three cylinders. They could disagree without being reported as listed twice.

### The log
Here, the mark is `{unfinished}`, and a torn line is one that a crash cut short.
- A damaged line anywhere in the log fails every listing. It stops new fills only if no entry or mark comes after it, or if it's the first line and the log ends torn.
- A line is taken for torn only if it looks like what a crash leaves: the start of one entry, perhaps with its first bytes or whole sectors turned to NUL bytes, and then pieces of marks. Nothing but the filler's name may follow a whole sector of NUL bytes. Only a mark may follow the line, so a second torn entry is damage.
- A whole entry counts even if its newline is missing, or a power cut has left a NUL byte in its place.
- Several byte order marks at the log's start are skipped as one is. On any later line, one is skipped only before a whole entry.
- The log is never copied, even after a disk error.
