# Notes

## Open questions
1. Is rule 13 kept closely enough? A fill looks at the link just before each try at opening the log, but Stet has no way to open a log for appending that won't create it. A file that vanishes in the instant between those two steps is still created afresh. To close that, the package would have to do its own locking and appending.

## Rules that must always hold
1. No cylinder is filled on or after the day that its test expires.
2. No fill is accepted whose analyzed oxygen is more than one percentage point from the plan.
3. No cylinder is filled past its working pressure, or without being in the register.
4. A refused fill changes neither the register nor the log.
5. A fill that was accepted is in the log, once, and no later fill alters or moves it.
6. A cylinder that would be refused for its test is on the list of those due for testing.
7. Where the shop has these rules on, no fill is accepted without a current inspection, and none whose planned or analyzed oxygen is above the limit without a current cleaning.
8. A check finds no reason exactly when the same fill, analyzed as planned and with a named filler, wouldn't be refused. Checking changes no file.
9. A cylinder that's refused for its test, its inspection or a recorded cleaning is on that day's service list for it.
10. A test that's given as a month never expires later than it would if its true day were written.
11. A register that has only full dates gives the same answers as it did before months were allowed, unless it has a line break inside quotes, or column names that are only spaces or tabs.
12. Every row of the register that isn't empty is one line and one cylinder, with that line's own serial, pressure and test, or else the register is refused.
13. Recording never starts a new log through a link to nothing.

## Other rules
- One test interval covers the whole register, and so does one for inspections and one for cleanings.
- An inspection or a cleaning counts from its date up to, but not including, the same day that many months later, or that month's last day if it has no such day.
- A hydrostatic test isn't an inspection, and doesn't cancel one. A cleaning from before the last test doesn't count, but one on the same day does. If the test is given as a month, the cleaning has to be from that month's last day or later.
- A cylinder with no cleaning date is never on the service list for cleaning. One whose cleaning is current is listed for it if its test is due.
- The working pressure has no allowance for a hot fill or a "+" rating.
- Serials are compared exactly, so `AL-1001` and `al-1001` are two cylinders, and so is one with a no-break space after it. Their rows could disagree without being reported as listed twice.
- A test expires on its anniversary. One from February 29 expires on February 28, unless that year has a leap day too.
- A test that's given as a month counts from the first of that month, and expires on the first. Lists and messages give it as that day.
- The caller's date is trusted. It isn't compared with the clock or with earlier entries, so a backdated fill can pass in a cylinder that has since expired. The register has only the last test, inspection and cleaning, so a fill from before one that it needs can't be entered late.
- Two identical fills are two entries.
- The register is read afresh for each call. One bad row, or a serial that's listed twice, fails every call that reads it until it's mended. While a rule is on, a bad date in its column does too, even for a call that doesn't need that date.
- The register's column names may be in any case. Spaces and tabs around its cells are ignored, and so are rows that have only spaces and commas.
- A bad register is reported at its first fault. So an earlier bad row, or an earlier fault on the same line, is given in place of a line break inside quotes.
- A missing register is an error, but a missing log has no fills. The log's folder has to exist, even if it's the working folder, and a listing or a fill also fails if the log's name is a link to nothing.
- A cylinder's fills are still listed after it has left the register.
- A damaged line anywhere in the log fails every listing. It stops new fills only if no entry or mark comes after it, or if it's the first line and the log ends torn. That also keeps a wrong path from spoiling a file such as the register or a spreadsheet.
- A line is taken for torn only if it looks like what a crash leaves: the start of one entry, perhaps with its first bytes or whole sectors turned to NUL bytes, and then pieces of marks. Only a mark may follow it, so a second torn entry is damage.
- Nothing but the filler's name may follow a whole sector of NUL bytes in such a line. So a power cut may need a mark by hand if the serial has about 400 bytes or more.
- Several byte order marks at the log's start are skipped as one is. On any later line, one is skipped only before a whole entry.
- A whole entry counts even if its newline is missing, or a power cut has left a NUL byte in its place.
- Fewer than 4,096 NUL bytes at the end of the log are skipped as one torn entry, which could hide about 30 fills that a disk wiped. More are reported as damage, so a power cut during an entry of over 4 KB may need a mark by hand.
- The log is never copied, even after a disk error. If a writer is killed before it syncs, and the next writer's sync fails, the disk may never save that block, though later syncs succeed. A power cut can then silently lose up to 4 KB of fills that were accepted afterward.
- A listing doesn't wait for writers or sync, so a stuck writer can't hold it up. But it may show a fill that a disk error then takes back, or one from a killed writer that a power cut then loses.
