# Notes

## Open questions about the spec
None.

## What must always hold
1. An excused cycle is never reported. Every other cycle that breaks a group's rule is in exactly one reported run for that group, and no other cycle is in any.
2. A run is never cut short: the cycles just before and just after it obey the rule, or are excused.
3. A witness really shows the violation, with signals of that group, and no cycle of the run shows it with fewer.
4. The report, which includes the summary by group, is the same however the trace was split into chunks, and whenever the server was restarted.
5. Nobody is given a report until the whole trace has been checked, and it never changes afterward.
6. One team's big upload doesn't hold up another team's check.
7. Nobody outside a team can see or change its traces, reports or rigs.
8. A group's broken, good and excused cycles add up to the trace's cycles, and its summary agrees with its violations.
9. A group is never called clean unless at least one of its cycles was really checked.
10. With the same options, the pages of violations and the spreadsheet have the same ones, each once and in the report's order.
11. A list that isn't narrowed is the whole report, and is no slower for there being options.
12. A rig that tries again after each 429 gets a short trace checked without waiting for a long upload to end, whether that's its own team's or another's.
13. A failed trace's problem is true of it.
14. A refused request changes nothing.

## Other rules
- A run's witness is the earliest of its cycles that need the fewest signals. So if a one-hot group has none high and later two high, it's the later pair, unless the group has only two signals.
- A run doesn't end when a one-hot group goes from none high to several high.
- Where more than two signals are high, the witness is the two that the group lists first.
- A trace and each of its groups may have up to 8 conditions. One may name any of the trace's signals, which may be in both lists, but not twice in one. A mistake gets 400 with its `field`, and opens no trace.
- A condition excuses each cycle on which its signal is at its level, and the 0 to 1,000,000 `settle` cycles after it. Nothing is assumed about the time before cycle 0.
- An excused cycle counts as obeying the group's rule, and in the summary only as excused. It keeps its number, and its line can still be bad.
- A group is `broken` if it has a violation, else `clean` if it has a good cycle, else `unchecked`. A trace has `unchecked_groups` only once it's `done`.
- `start_cycle` and `end_cycle` narrow the violations to those that have a cycle in that window, which includes both ends, and `group` to the group with exactly that name. Each is shown whole, with its own witness, which may be outside the window. The summary and a trace's counts are never narrowed.
- A window's end is written in digits, and may be any distance past the trace. One that's empty or isn't digits gets 400 with its `field`, and so does an `end_cycle` before the start. As with a bad `limit`, that's so even if the trace has no report.
- An unknown option of the violations is refused even if the trace has no report, and names are case-sensitive. One with no name, as in `?=3`, gets no `field`. Beside a value that can't be read, either may be the one that's reported. Other routes ignore unknown options.
- A `group` that the trace doesn't have, even an empty one, gets 400 `unknown_group`, but only once the trace has a report.
- `limit` counts only the violations that match. A narrowed page that's asked for alone comes within about two seconds, even among a million violations.
- The summary has the same readers and refusals as the violations. A trace that was stored before there were summaries has one too.
- A trace has 1 to 10,000 signals and 1 to 1,000 groups, which with their conditions take at most 4 MiB of JSON. Groups may share signals, and may have just one.
- A signal's name has up to 200 printable ASCII characters and no spaces. Names are case-sensitive, and can't be repeated among a trace's signals, among its groups or within a group.
- The name of a group, a trace or a rig has up to 200 characters, and a team's has up to 100.
- A blank line is a bad line, and so is one with a byte-order mark. The last line may end with a CR that has no LF. A trace with no cycles is done, with no violations, and all its groups are unchecked.
- A chunk has up to 16 MiB, and a trace up to 100,000 chunks. A chunk gets 409 if it's out of order, differs from the one that had its number, or comes after the upload has finished or the check has failed.
- An encoding's letter case doesn't matter, and an empty `Content-Encoding` names none. A rig's encoded chunk gets 415 before its trace or its number is looked at.
- A chunk gets 429 `busy` if it has waited 20 seconds behind its team's other chunks.
- A team opens 4 MiB of layouts at a time, and a request that has waited 20 seconds behind them gets 429.
- All teams together open 16 MiB of large layouts at a time, and as much of those of up to 64 KiB. A request that has waited 5 seconds for that room gets 429 `busy`.
- A layout or a chunk gets 429 `busy` if an overloaded server can't start on it within 30 seconds. Other requests then get 503.
- A trace may have 1,000,000 violations, which fit in a spreadsheet, and a team's traces 50,000,000 together. Excused cycles make none. Unfinished traces count toward a team's violations, and failed or deleted ones don't.
- A check stops at the first line that passes either limit, so near a team's quota, which trace fails depends on which is checked first. If one line passes both, the problem is `too_many_violations`.
- A trace that failed before there was `team_full` keeps its problem, even if that's `too_many_violations` with 1,000,000 or fewer.
- A team keeps up to 10,000 traces, until its engineers delete them. If a deleted one is still being removed, a rig that needs its place gets 429. An unfinished one never expires.
- A trace's bytes are dropped once they're checked, so it can't be downloaded or checked again. They leave the disk within a day.
- A team's own traces share its turns, so a short one doesn't wait for a long one to end.
- If a turn fails, as on a full disk, the trace stays as it was, and is tried again in about 10 seconds.
- A rig can't read reports. If its key is revoked, its unfinished traces can only be deleted.
- A rig's key works until it's revoked, even if the engineer who created it leaves.
- Anyone may sign up and create a team, and all of a team's engineers have the same rights. Quotas and turns go by team, and not by account.
- An engineer is added to a team without being asked, and may leave unless they're its last. Teams and accounts can't be deleted, and a password can't be changed.
- An engineer may create 100 teams. A team has up to 1,000 engineers and 1,000 rigs.
- In a spreadsheet, a name that could run as a formula or be changed as a number, such as 007, has a ' before it. A ' may also follow a comma or a semicolon inside a name, as in `a,'=b`.
