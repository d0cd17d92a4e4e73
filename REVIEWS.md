# Reviews

## 2027-01-07, of 24308eb
**No bug was found.**

### What was tried, on the built server
- 250 random traces with conditions, mixed line ends and random cuts, with a kill after every eighth upload. Their summaries, and 1,500 lists with random options as pages and as spreadsheets, matched a model written for this review.
- Odd windows, limits and cursors, 31 odd group names, formulas as signal names, bad lines, and uploads that broke off.
- A stranger, another team's engineer and rig, and a rig's key on engineers' routes. Repeats with an `Idempotency-Key`, also across a kill.
- Six kills during one check, a second server on the same data, and data files cut in half. A download that took 70 s, and ones whose trace or engineer was removed midway, which broke off visibly.
- The limits: 100,000 chunks, 10,000 signals, 1,000 groups with 16 conditions each, 10,000 traces, and 50 traces of a million violations in one team. A narrowed page among a million took 0.3 to 0.9 s. Also a million violations saved by the build before summaries.
- One team sending 512 MiB, 800 uploads at once, or 32 scans at once. Another team's small trace never took over 1.5 s from opening to report.

Not tried: a full disk, and that checked bytes leave the disk within a day.

### For the owner to decide
None of these breaks a written rule, and most are in README.md or NOTES.md. Each was seen, and could hurt a user.
1. **A full team loses new traces.** With 50,000,000 violations stored, a one-line trace with one violation failed for good as `too_many_violations`. That's also what a trace with over a million gets, so nothing says that deleting old reports would help, and the rig has to send it again.
2. **The noisiest traces get no report.** One with 1,000,001 violations failed, so its engineer can't see even the first of them.
3. **A removed engineer can still upload,** with a rig's key that they created, until someone revokes it.
4. **Anyone can trap an engineer in a team.** Ann added Bob without asking and left. Bob was then its last engineer, and got 409 when he tried to leave.
5. **A misspelled option is ignored.** `?start=4` and `?Group=state` gave 200 and the whole list, though an unknown field in JSON gets 400.
6. **A spreadsheet may not show a witness as it is.** A group of 10,000 long names made cells of 2 million characters, which Excel can't hold, and 603 MB for 300 violations. The signal `a,=b` was written `a,'=b`, with the mark inside the name, where NOTES.md says that it comes before.
7. **Narrowed pages miss their two seconds under load.** Among a million violations, the last of 10 at once took 2.1 s, and 32 at once took 9 s.
8. **Deleting more traces frees a place later.** In a team with 10,000 traces, a rig got 429 for 10 s after one with a million violations was deleted, and for 91 s after ten were.
9. **A violation that crosses a window's edge is listed in both windows,** so adding up windows counts it twice. This is NOTES.md's open question.

## 2027-01-07, of 5295b16
**One bug was found.** It delays a report, and loses nothing.

### The bug: a short trace waits until its team's long one has been sent
- **Input.** A team has two rigs, and each sends a chunk again one second after a 429.
  1. The first opens a trace of 63 signals and 1,000 mutex groups of two signals each. It sends 2,048 chunks of 1 MiB, in which every line is all zeros.
  2. Once that rig has had its first 429, the second opens a trace with one one-hot group of three signals. It sends one chunk of 16 MiB, which is the line `010` repeated.
- **Right answer.** The short trace is taken and checked within seconds. NOTES.md says that a team's "short one doesn't wait for a long one to end". The same trace from another team, just before, was `done` in 0.5 s.
- **What it did.** The short trace's chunk got 429 `backlog_full` 127 times in a row, while about 1,000 more of the long one's chunks were taken. It was taken after 131 s, which was 3 s after the long one's last chunk. A second run took 116 s, and ended in the same way. Beside a long trace that went on for 6 GiB, an 8 MiB chunk was refused for all of three minutes, though one of 1 KiB was taken at once.

NOTES.md allows each of those 429s, since the team had about 1 GiB waiting. But a rig that retries as it's told to gets nothing in for as long as the other keeps sending.

### What else was tried, on the built server
- A full disk, by failing the server's writes once its folder reached a size: during an upload and during a check, with a deletion, a revocation and a kill. Writes got 507, reads and logins went on, and the checks ended with the right counts once there was room.
- A flipped bit in each journal and table file, each of them missing, and data reached through a link. The server refused to start, gave an error or gave the right report. Also going back to the build before summaries, which does as README.md says.
- Downloads cut by SIGTERM, a kill or a deletion, over HTTP/1.1 and 1.0. Each broke off visibly.
- Chunks that were chunk-encoded, cut short, gzipped, 16 MiB of binary, or sent over two minutes. Repeated JSON fields and options, damaged cursors, and cursors used with other options or another trace.
- A trace of 4.3 billion cycles, with violations and an excuse past cycle 2^32. Five shapes of layout, of which the slowest, 1,000 groups of 500 signals, checked 440 cycles a second. Paging through 1,500 traces, some failed and some deleted.
- In 1 GiB of memory: 150 slow uploads, 400 stalled downloads or 200 scans from one team, none of which held up another's small trace. Also 40 teams sending their largest requests at once. The summary of an older million violations, 40 at once and under load.
- In simulation only: checked bytes leave the disk within a day even with a kill every two hours, and so do a failed trace's. Also a clock that's set back, and an upload that pauses for 20 days.

### For the owner to decide
1. **Abandoned uploads fill a team's quota of violations.** With 50 unfinished traces of a million each, and no report at all, a one-line trace failed for good as `too_many_violations`. Unfinished traces never expire. NOTES.md's "Only reported ones count" came from the ticket about excuses, but reads as if these wouldn't count.
2. **A chunk's `Content-Encoding` is ignored.** A gzipped chunk that said so got 200, and then failed its trace for good as `bad_line`. So did a trace that began with a byte-order mark.
3. **Many teams' large layouts get 500, and not 429.** In 1 GiB of memory, 15 to 20 of 40 teams that each opened a 4 MiB layout at once got 500. Sending it again with the same `Idempotency-Key` opened exactly one trace, but README.md only says to retry after a 429.
4. **No route changes a password.** Accounts can't be deleted either, so if a password leaks, its engineer has to be replaced in every team with a new account.
