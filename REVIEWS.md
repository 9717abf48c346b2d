# Reviews

## 2027-01-07, at 18b4188
One bug was found. Unless it says otherwise, a fill below is on 2027-01-07, planned and analyzed at 32.0%, at a pressure of 200, by Ann, with the default settings.

### What was tried
All of it went through built callers, on real files. Power cuts and failed syncs weren't tried.
- Due lists and service lists against a separate model: 5,000 cylinders with months, full dates, month ends and leap days, on 60 days. Also the years 0 and 9999.
- Odd dates, pressures, serials, names and percentages. Registers with byte-order marks, CRs, empty rows, notes and stray quotes.
- A log cut at every byte of an entry, edited by hand, reached through links, replaced while a writer waited, and unable to grow. The register given as the log. 300 writers at once, with a kill sent to 100.
- README.md's example and limits in a new project, and log paths that are built from data.
- 200,000 tied cylinders, 16,000 columns and a log of a million fills. Each took under a second.

### Bug: stray quotes can still get an expired cylinder filled, and hide others
**Input.** This register has two ditto marks, and the first row leaves off its empty note. Record a fill of A, at a pressure of 230.

    serial,owner,working_pressure,last_test,note
    A,",207,2019-01-01
    B,",232,2025-01-01,new valve

**Right answer.** A `BadRegister` at line 2, as when that row ends with a comma, or else a refusal. A's test expired on 2024-01-01 and its working pressure is 207, so SPEC.md and NOTES.md's rules 1 and 3 forbid the fill.

**What it did.** It accepted and logged the fill, and `check` gave no reasons. `cylinders()` has only A, with B's pressure and test. The due list and the service list are empty, and B "isn't in the register".

The same happens if A's row is `A,",207,2019-01-01,new valve, boot`, or if a name with a comma has lost its closing quote:

    serial,owner,working_pressure,last_test
    A,"Ng, Bo,207,2019-01-01
    B,",232,2025-01-01

Any number of rows can vanish. Here B, C and D have all expired, so the answer should be a `BadRegister` or all three. Both lists are empty, with no warning. Without the comma after `Blue`, a register like this is refused.

    serial,working_pressure,last_test,note
    A,207,2025-01-01,"Big Blue, new valve
    B,207,2019-01-01,
    C,207,2019-02-01,
    D,207,2019-03-01,hose 7"

These files are valid CSV, and NOTES.md only promises to catch joined lines that "fit the register's columns". It's counted as a bug since the register is typed by hand, and the result is the fill that the package exists to stop.

### Known gaps, for the owner to decide
README.md or NOTES.md names each of these, and each was seen.
1. **A real note can stop every fill.** Under `serial,working_pressure,last_test,note`, take the row `A,207,2024-03-15,"Visuals:⏎2023-01, 2024-01, 2025-01, 2026-01"`, where ⏎ is a line break. A fill of A was accepted before months were allowed (ea33268), and is now a `BadRegister`. That breaks the ticket's second must-hold. The address `"Bo Ng⏎12, High Street, Looe, Cornwall"` is refused too, as it was before.
2. **A drive that's away can look like a new log.** If the log's folder is there but empty, as a mount point often is, `fills_of` gives no fills and `record` starts a second log. If the log's name is a link into such a folder, `fills_of` fails, but `record` still starts a second log, and listings then show only that one.
3. **Fills lost from the log's end aren't noticed.** In a log of 40 fills with all after byte 512 turned to NULs, `fills_of` gave 4 and no error, and the next fill was accepted. A log that was cut short is also listed with no error.
4. **Writing cylinders back as CSV loses the doubt about a month.** With the cleaning rule on, a test of `2026-09` and a cleaning of `2026-09-10` get no 50% fill. The test is written back as `2026-09-01`, and with that date the fill is accepted.
5. **A cylinder that's tested and cleaned in one visit gets no rich fill** while its test is given as a month, unless that was the month's last day. This is NOTES.md's open question.
6. **One cylinder can have two rows that disagree.** With `A` in test, and `a` or `A` and a no-break space expired, a fill of `A` is accepted.
7. **A mistyped fill date passes an expired cylinder.** One that was tested on 2019-01-01 is accepted with the date 2023-01-07. An earlier ticket chose to keep this.

## 2027-01-07, at aa6124a
This second review looked where the first didn't. It found four bugs, and each needs an unusual file or setup. Fills and settings are as above. The code hasn't changed, so the first review's bug and gaps still stand.

### What was tried
Nothing was wrong in these, apart from what's listed below. Power cuts were simulated, and none was tried on a real disk.
- 12,000 fills on logs with repeated kills and lost sectors, under names that hold quotes, marks, control characters and the start of an entry.
- Each of a fill's syncs made to fail in a built caller, on new, healthy and torn logs. Also a failed lock, and a failed cut after a failed sync.
- Which files and folders a fill syncs, under README.md's limits. README.md's test with the fake files, in a new project.
- 20,000 registers of full dates, some with bad cells, against the build from before months (ea33268). Only the message for a bad `last_test` differed.
- Pressures and dates as spreadsheets write them, look-alike column names, and a register cut at every byte.
- Logs with a byte-order mark, CRs, Latin-1, and extra or repeated keys. A folder, a pipe, a device and a loop of links as the log.
- Deadlines, a held lock, and many tasks of one program recording at once. 1,000 took 2 seconds and 5,000 took 24, and each fill was logged once.

### Bug 1: ditto marks get an expired cylinder filled if the cells are in a spreadsheet's forms
**Input.** Record a fill of A, at a pressure of 230. Unlike in the first review's bug, every line has the right number of commas.

    serial,owner,working_pressure,last_test
    A,",207.0,2019-01-01 00:00:00
    B,",232.0,2025-01-01 00:00:00

**Right answer.** A `BadRegister` at line 2. NOTES.md promises one for joined lines that fit the columns and hold "what could be a test date or a pressure". The package takes both of these forms: with names in place of the ditto marks, A is refused, as its test expired on 2024-01-01.

**What it did.** It accepted and logged the fill, against rules 1 and 3, and `check` gave no reasons. `cylinders()` has only A, with B's pressure and test, and both lists of work are empty. Without the `.0`, or without the times, the register is refused.

The times alone are enough if the quotes are in the serial column. Here A and B have expired, and both lists are empty with no warning. Without the times it's a `BadRegister`.

    serial,working_pressure,last_test
    "A,207,2019-01-01 00:00:00
    B,207,2019-02-01 00:00:00
    C",232,2025-01-01 00:00:00

### Bug 2: a power cut can lose a whole log that was created through a link
**Input.** On a `FakeDisk`, make the folder `usb`, and a link `fills.jsonl` to `usb/fills.jsonl`, which doesn't exist yet. Save any other file beside the link, so that both are on the disk. With `log: "fills.jsonl"`, record fills by Ann, Bo and Cy, which all succeed. Then call `Fs.restart(0)`, and record one by Di.

**Right answer.** All four are listed, as they are with `log: "usb/fills.jsonl"`. README.md says that the entry is on the disk when `record` returns, and rule 5 says that an accepted fill is in the log.

**What it did.** The log was gone after the power cut, and a listing failed with "no such file or folder". Di's fill was accepted into a new log, and listings then gave only that one, with no warning.

The loss was seen only on the simulated disk, and some real file systems would keep the file anyway. In a trace of README.md's example on a real disk, no fill through such a link synced the folder `usb`.

### Bug 3: a log whose folder is gone is listed as empty, if its path is a bare name
**Input.** Run a program in the shop's folder with `log: "fills.jsonl"`, as in README.md's example, and record a fill of A. Remove that folder while the program runs, and call `fills_of("A")`.

**Right answer.** An `io.Error`. README.md and NOTES.md say that a missing log is an error if its folder is missing too.

**What it did.** It returned no fills, and no error. So did `./fills.jsonl`, and so does an empty path. `record` fails in those cases, so no second log is started.

### Bug 4: spaces in two unnamed columns stop every fill
**Input.** The header is `serial,working_pressure,last_test, , ` and the row is `A,207,2024-03-15, , `. Each ends with a space. Record a fill of A.

**Right answer.** It's accepted, as it is without the spaces. NOTES.md says that spaces around cells are ignored.

**What it did.** Every call that reads the register failed with "line 1 of the cylinder register: two columns have the same name".

### More gaps, for the owner to decide
Each was seen. NOTES.md names the first three, and the last two could fairly be meant.
1. **A kill, a failed sync and a power cut in turn lose accepted fills.** On a `FakeDisk` with 34 fills, a killed writer left an entry that crossed byte 4,096, and the next writer's sync failed. Two more fills were accepted. After a power cut the listing had only the first 34, with no error.
2. **A listing can show a fill that's then taken back.** A second program listed a fill while its sync was under way. The sync failed, and the fill was gone. README.md's advice to look in `fills_of` is safe only once that `record` has returned.
3. **A power cut during a fill with a very long serial can stop every listing** until the line is marked by hand. This was seen with 1,100 bytes.
4. **A register that's cut short can pass for whole.** Cut at the end of a row, its later cylinders are on neither list. Since months were allowed, so can one that's cut inside a date: `A,207,2027-01-20` cut to `A,207,2027-01` lets A be filled on 2027-01-07, where ea33268 gave a `BadRegister`.
5. **A fill that waits for the log is judged by the register as it was.** While another program held the log's lock, A's test was corrected to one that had expired. The waiting fill was still accepted.
