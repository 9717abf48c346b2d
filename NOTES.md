# Notes

## Open questions
- **How long does a hydrostatic test last?** SPEC.md doesn't say. It's five years unless the caller gives the shop another number, as a shop in a country with yearly tests has to. One interval covers the whole register.
- **Is a fill over the working pressure unsafe?** SPEC.md names only the date and the oxygen. It's refused here, with no allowance for a hot fill or a "+" rating.
- **Bar or psi?** Pressures are whole numbers with no unit, so the register and the fills have to use the same one.
- **Paths, or handles?** SPEC.md has the caller pass paths, and Stet lets only a trusted package open a path. So importers have to mark this one `trusted`. Taking file handles would avoid that.
- **How many NUL bytes may pass for one torn entry?** Entries have no size limit, so NUL bytes at the end of the log could be one long entry that a power cut tore, or many that a disk wiped. Fewer than 4,096 are skipped, which could hide about 30 wiped fills. More are reported as damage, so a power cut during an entry of over 4 KB may need a mark by hand.
- **May the log be copied after a disk error?** If a writer is killed before it syncs, and the next writer's sync fails, the disk may never save that block, though later syncs succeed. A power cut can then silently lose up to 4 KB of fills that were accepted afterward. Writing a new copy of the log would prevent it, but the log is only ever appended to.
- **Should a listing wait for writers, and sync what it shows?** It only reads, so a stuck writer can't hold it up. But it may show a fill that a disk error then takes back, or one from a killed writer that a power cut then loses.
- **Are `AL-1001` and `al-1001` the same cylinder?** Serials are compared exactly, so those are two, and so is one with a no-break space after it. Their rows could disagree without being reported as listed twice.

## Rules that must always hold
1. No cylinder is filled on or after the day that its test expires.
2. No fill is accepted whose analyzed oxygen is more than one percentage point from the plan.
3. No cylinder is filled past its working pressure, or without being in the register.
4. A refused fill changes neither the register nor the log.
5. A fill that was accepted is in the log, once, and no later fill alters or moves it.
6. A cylinder that would be refused for its test is on the list of those due for testing.

## Other rules
- A test expires on its anniversary. One from February 29 expires on February 28, unless that year has a leap day too.
- The caller gives each fill's date, and it isn't compared with the clock or with earlier entries. The register has only the last test, so a fill from before that test can't be entered late.
- Two identical fills are two entries.
- The register is read afresh for each call. One bad row, or a serial that's listed twice, fails every call that reads it until it's mended.
- The register's column names may be in any case. Spaces and tabs around its cells are ignored, and so are rows that have only spaces and commas.
- A quoted cell may have several lines. But if they fit the register's columns and hold what could be a test date or a pressure, as when two rows have a ditto mark (`"`), the row is bad.
- A missing register is an error, but a missing log has no fills. The log's folder has to exist, and a listing also fails if the log's name is a link to nothing.
- A cylinder's fills are still listed after it has left the register.
- A damaged line anywhere in the log fails every listing. It stops new fills only if no entry or mark comes after it, or if it's the first line and the log ends torn. That also keeps a wrong path from spoiling a file such as the register or a spreadsheet.
- A line is taken for torn only if it looks like what a crash leaves: the start of one entry, perhaps with its first bytes or whole sectors turned to NUL bytes, and then pieces of marks. Only a mark may follow it, so a second torn entry is damage.
- Nothing but the filler's name may follow a whole sector of NUL bytes in such a line. So a power cut may need a mark by hand if the serial has about 400 bytes or more.
- A whole entry counts even if its newline is missing, or a power cut has left a NUL byte in its place.
