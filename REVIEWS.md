# Reviews

## 2027-01-07, at 18b4188
One bug was found. Unless it says otherwise, a fill below is on 2027-01-07, planned and analyzed at 32.0%, at a pressure of 200, by Ann, with the default settings.

### What was tried
All of it went through built callers, on real files. Power cuts and failed syncs weren't tried.
- Due lists and service lists against a separate model: 5,000 cylinders with months, full dates, month ends and leap days, on 60 days. Also the years 0 and 9999.
- Odd dates, pressures, serials, names and percentages. Registers with byte-order marks, CRs, empty rows, notes and stray quotes.
- A log cut at every byte of an entry, edited by hand, reached through links, replaced while a writer waited, and unable to grow. The register given as the log. 300 writers at once, with a kill sent to 100.
- README.md's example and limits in a new project, and log paths that are built from data.
- 200,000 tied cylinders, 16,000 columns and a log of a million fills. Each took under a second.

### Bug: stray quotes can still get an expired cylinder filled, and hide others
**Input.** This register has two ditto marks, and the first row leaves off its empty note. Record a fill of A, at a pressure of 230.

    serial,owner,working_pressure,last_test,note
    A,",207,2019-01-01
    B,",232,2025-01-01,new valve

**Right answer.** A `BadRegister` at line 2, as when that row ends with a comma, or else a refusal. A's test expired on 2024-01-01 and its working pressure is 207, so SPEC.md and NOTES.md's rules 1 and 3 forbid the fill.

**What it did.** It accepted and logged the fill, and `check` gave no reasons. `cylinders()` has only A, with B's pressure and test. The due list and the service list are empty, and B "isn't in the register".

The same happens if A's row is `A,",207,2019-01-01,new valve, boot`, or if a name with a comma has lost its closing quote:

    serial,owner,working_pressure,last_test
    A,"Ng, Bo,207,2019-01-01
    B,",232,2025-01-01

Any number of rows can vanish. Here B, C and D have all expired, so the answer should be a `BadRegister` or all three. Both lists are empty, with no warning. Without the comma after `Blue`, a register like this is refused.

    serial,working_pressure,last_test,note
    A,207,2025-01-01,"Big Blue, new valve
    B,207,2019-01-01,
    C,207,2019-02-01,
    D,207,2019-03-01,hose 7"

These files are valid CSV, and NOTES.md only promises to catch joined lines that "fit the register's columns". It's counted as a bug since the register is typed by hand, and the result is the fill that the package exists to stop.

### Known gaps, for the owner to decide
README.md or NOTES.md names each of these, and each was seen.
1. **A real note can stop every fill.** Under `serial,working_pressure,last_test,note`, take the row `A,207,2024-03-15,"Visuals:⏎2023-01, 2024-01, 2025-01, 2026-01"`, where ⏎ is a line break. A fill of A was accepted before months were allowed (ea33268), and is now a `BadRegister`. That breaks the ticket's second must-hold. The address `"Bo Ng⏎12, High Street, Looe, Cornwall"` is refused too, as it was before.
2. **A drive that's away can look like a new log.** If the log's folder is there but empty, as a mount point often is, `fills_of` gives no fills and `record` starts a second log. If the log's name is a link into such a folder, `fills_of` fails, but `record` still starts a second log, and listings then show only that one.
3. **Fills lost from the log's end aren't noticed.** In a log of 40 fills with all after byte 512 turned to NULs, `fills_of` gave 4 and no error, and the next fill was accepted. A log that was cut short is also listed with no error.
4. **Writing cylinders back as CSV loses the doubt about a month.** With the cleaning rule on, a test of `2026-09` and a cleaning of `2026-09-10` get no 50% fill. The test is written back as `2026-09-01`, and with that date the fill is accepted.
5. **A cylinder that's tested and cleaned in one visit gets no rich fill** while its test is given as a month, unless that was the month's last day. This is NOTES.md's open question.
6. **One cylinder can have two rows that disagree.** With `A` in test, and `a` or `A` and a no-break space expired, a fill of `A` is accepted.
7. **A mistyped fill date passes an expired cylinder.** One that was tested on 2019-01-01 is accepted with the date 2023-01-07. An earlier ticket chose to keep this.
