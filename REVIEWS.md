# Reviews

## 2027-01-07, of 24308eb
**No bug was found.**

### What was tried, on the built server
- 250 random traces with conditions, mixed line ends and random cuts, with a kill after every eighth upload. Their summaries, and 1,500 lists with random options as pages and as spreadsheets, matched a model written for this review.
- Odd windows, limits and cursors, 31 odd group names, formulas as signal names, bad lines, and uploads that broke off.
- A stranger, another team's engineer and rig, and a rig's key on engineers' routes. Repeats with an `Idempotency-Key`, also across a kill.
- Six kills during one check, a second server on the same data, and data files cut in half. A download that took 70 s, and ones whose trace or engineer was removed midway, which broke off visibly.
- The limits: 100,000 chunks, 10,000 signals, 1,000 groups with 16 conditions each, 10,000 traces, and 50 traces of a million violations in one team. A narrowed page among a million took 0.3 to 0.9 s. Also a million violations saved by the build before summaries.
- One team sending 512 MiB, 800 uploads at once, or 32 scans at once. Another team's small trace never took over 1.5 s from opening to report.

Not tried: a full disk, and that checked bytes leave the disk within a day.

### For the owner to decide
None of these breaks a written rule, and most are in README.md or NOTES.md. Each was seen, and could hurt a user.
1. **A full team loses new traces.** With 50,000,000 violations stored, a one-line trace with one violation failed for good as `too_many_violations`. That's also what a trace with over a million gets, so nothing says that deleting old reports would help, and the rig has to send it again.
2. **The noisiest traces get no report.** One with 1,000,001 violations failed, so its engineer can't see even the first of them.
3. **A removed engineer can still upload,** with a rig's key that they created, until someone revokes it.
4. **Anyone can trap an engineer in a team.** Ann added Bob without asking and left. Bob was then its last engineer, and got 409 when he tried to leave.
5. **A misspelled option is ignored.** `?start=4` and `?Group=state` gave 200 and the whole list, though an unknown field in JSON gets 400.
6. **A spreadsheet may not show a witness as it is.** A group of 10,000 long names made cells of 2 million characters, which Excel can't hold, and 603 MB for 300 violations. The signal `a,=b` was written `a,'=b`, with the mark inside the name, where NOTES.md says that it comes before.
7. **Narrowed pages miss their two seconds under load.** Among a million violations, the last of 10 at once took 2.1 s, and 32 at once took 9 s.
8. **Deleting more traces frees a place later.** In a team with 10,000 traces, a rig got 429 for 10 s after one with a million violations was deleted, and for 91 s after ten were.
9. **A violation that crosses a window's edge is listed in both windows,** so adding up windows counts it twice. This is NOTES.md's open question.
