# Notes

## Open questions about the spec
None.

## What must always hold
1. Each cycle that breaks a group's rule and isn't excused is in exactly one reported run for that group, and no other cycle is in any. A run is never cut short: the cycles just before and just after it obey the rule, or are excused.
2. A witness really shows the violation, with signals of that group, and no cycle of the run shows it with fewer.
3. A group's broken, good and excused cycles add up to the trace's cycles, and its summary agrees with its violations. It's never called clean unless at least one of its cycles was really checked.
4. The report, which includes the summary by group, is the same however the trace was split into chunks, and whenever the server was restarted.
5. Nobody is given a report until the whole trace has been checked, and it never changes afterward.
6. With the same options, the pages of violations and the spreadsheet have the same ones, each once and in the report's order. With no options, they have them all.
7. One team's big upload doesn't hold up another team's check, and a team's own traces share its turns. So a rig that tries again after each 429 gets a short trace checked without waiting for a long one to end, whichever team that belongs to.
8. Nobody outside a team can see or change its traces, reports or rigs.
9. A failed trace's problem is true of it.
10. A refused request changes nothing.

## Other rules
These are the ones that neither SPEC.md nor README.md gives.

### Teams and rigs
- An engineer may create 100 teams. A team has up to 1,000 engineers and 1,000 rigs.
- All of a team's engineers have the same rights. Quotas and turns go by team, and not by account.
- An engineer is added to a team without being asked, and may leave unless they're its last. Teams and accounts can't be deleted, and a password can't be changed.
- A rig's key works until it's revoked, even if the engineer who created it leaves. Once it's revoked, its unfinished traces can only be deleted.
- A rig can't read reports.

### Opening a trace
- A trace has 1 to 10,000 signals and 1 to 1,000 groups, which with their conditions take at most 4 MiB of JSON. Groups may share signals, and may have just one.
- A signal's name has up to 200 printable ASCII characters and no spaces. The name of a group, a trace or a rig has up to 200 characters, and a team's has up to 100.
- Names are case-sensitive, and can't be repeated among a trace's signals, among its groups, within a group or within one list of conditions. A signal may be in both the trace's conditions and a group's.
- A mistake in the signals, the groups or the conditions gets 400 with its `field`.
- A team keeps up to 10,000 traces, until its engineers delete them. If a deleted one is still being removed, a rig that needs its place gets 429.

### Chunks and checks
- A chunk has up to 16 MiB, and a trace up to 100,000 chunks. A chunk gets 409 if it's out of order, differs from the one that had its number, or comes after the upload has finished or the check has failed.
- An encoding's letter case doesn't matter, and an empty `Content-Encoding` names none. A rig's encoded chunk gets 415 before its trace or its number is looked at.
- A blank line is a bad line, and so is one with a byte-order mark. An excused cycle keeps its number, and its line can still be bad. The last line may end with a CR that has no LF.
- Nothing is assumed about the time before cycle 0, so no settling reaches in from there.
- A trace with no cycles is done, with no violations.
- A check stops at the first line that passes the trace's limit on violations or its team's, so near a team's quota, which trace fails depends on which is checked first. The violations of a failed or deleted trace don't count toward that quota.
- A trace that failed before there was `team_full` keeps its problem, even if that's `too_many_violations` with 1,000,000 or fewer.
- If a turn fails, as on a full disk, the trace stays as it was, and is tried again in about 10 seconds.
- A trace's bytes are dropped once they're checked, so it can't be downloaded or checked again. They leave the disk within a day.

### Waiting
- A team saves one chunk at a time, and opens 4 MiB of layouts at a time. A request that has waited 20 seconds behind its team's others gets 429 `busy`.
- All teams together open 16 MiB of large layouts at a time, and as much of those of up to 64 KiB. A request that has waited 5 seconds for that room gets 429 `busy`.
- A layout or a chunk gets 429 `busy` if an overloaded server can't start on it within 30 seconds. Other requests then get 503.

### Reading a report
- The summary has the same readers and refusals as the violations, but it's never narrowed, and nor are a trace's counts.
- A window's end is written in digits, and may be any distance past the trace. One that's empty, repeated or isn't digits gets 400 with its `field`, and so does an `end_cycle` before the start.
- A bad window, a bad `limit` and an unknown option are refused even if the trace has no report. An empty `group` is an unknown one.
- Options' names are case-sensitive. An option with no name, as in `?=3`, gets no `field`. Beside a value that can't be read, either may be the one that's reported. Routes other than the violations ignore unknown options.
- A narrowed page that's asked for alone comes within about two seconds, even among a million violations.
- In a spreadsheet, a name that could run as a formula or be changed as a number, such as 007, has a ' before it. A ' may also follow a comma or a semicolon inside a name, as in `a,'=b`.
