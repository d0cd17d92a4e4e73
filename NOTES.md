# Notes

## Open questions about the spec
- **What is the minimal witness of a run that lasts many cycles?** The spec asks for the shortest span and the fewest signals, and also for maximal runs. So a violation has both: the whole run, and a witness of one cycle in it. That's the earliest of the cycles that need the fewest signals. If a one-hot group has none high and later two high in the same run, the witness is the later pair, unless the group has only two signals.
- **Does a run end when a one-hot group goes from none high to several high?** No. Both break the same rule, and the cycle after a run has to obey it.
- **What is a trace's format?** The spec gives none. It's text, with a line of 0s and 1s for each cycle.
- **Who manages a team?** The spec has no roles, so all of a team's engineers have the same rights. Anyone who can reach the server may sign up and create a team.
- **What if a trace has too many violations to keep?** A report that was cut short would miss breaking cycles, so the trace fails, and has none. Near a team's quota, which of its traces fails depends on which is checked first, and so on how they were sent. A check could wait for room instead.
- **Should anyone be able to sign up?** Quotas and turns go by team, and an account may create 100. An 8 KB chunk can make a million violations, which took 190 MB of disk, and only the number of traces limits their layouts. So one account can fill the disk or the memory, which stops every team's uploads, or take 100 teams' turns. If strangers can reach the server, it needs invitations, or quotas for an account.
- **Should an engineer have to accept a team?** Today anyone can add them to any number of teams, and then leave, so that they're the last engineer and can't. Invitations, or deleting a team, would end that.
- **Should a rig's key end when its creator leaves?** It doesn't, so that benches keep working. Someone who kept a key can upload to the team, and use up its quotas, until it's revoked.
- **How should a spreadsheet show a very large witness?** A whole group's names go in one cell, which can have 2 million characters, but Excel's cells hold 32,767. The cell could name just the group instead.

## What must always hold
1. Every cycle that breaks a group's rule is in exactly one reported run for that group, and no other cycle is in any.
2. A run is never cut short: the cycles just before and just after it obey the rule.
3. A witness really shows the violation, with signals of that group, and no cycle of the run shows it with fewer.
4. The report is the same however the trace was split into chunks, and whenever the server was restarted.
5. Nobody is given a report until the whole trace has been checked, and it never changes afterward.
6. One team's big upload doesn't hold up another team's check.
7. Nobody outside a team can see or change its traces, reports or rigs.

## Other rules
- Where more than two signals are high, the witness is the two that the group lists first.
- A trace has 1 to 10,000 signals and 1 to 1,000 groups, which take at most 4 MiB of JSON. Groups may share signals, and may have just one.
- A signal's name has up to 200 printable ASCII characters and no spaces. Names are case-sensitive, and can't be repeated among a trace's signals, among its groups or within a group.
- The name of a group, a trace or a rig has up to 200 characters, and a team's has up to 100.
- A blank line is a bad line. The last line may end with a CR that has no LF. A trace with no cycles is done, with no violations.
- A chunk has up to 16 MiB, and a trace up to 100,000 chunks. A chunk gets 409 if it's out of order, differs from the one that had its number, or comes after the upload has finished or the check has failed.
- A chunk gets 429 if its team would have over 1 GiB waiting to be checked or removed, or if it has waited 20 seconds behind the team's other chunks.
- A team opens 4 MiB of layouts at a time, and a request that has waited 20 seconds behind them gets 429.
- A trace may have 1,000,000 violations, which fit in a spreadsheet, and a team's traces 50,000,000 together. A trace that would pass either fails.
- A team keeps up to 10,000 traces, until its engineers delete them. If a deleted one is still being removed, a rig that needs its place gets 429. An unfinished one never expires.
- A trace's bytes are dropped once they're checked, so it can't be downloaded or checked again. They leave the disk within a day.
- A team's own traces share its turns, so a short one doesn't wait for a long one to end.
- If a turn fails, as on a full disk, the trace stays as it was, and is tried again in about 10 seconds.
- A rig can't read reports. If its key is revoked, its unfinished traces can only be deleted.
- A rig's key works until it's revoked, even if the engineer who created it leaves.
- An engineer is added to a team without being asked, and may leave unless they're its last. Teams and accounts can't be deleted.
- An engineer may create 100 teams. A team has up to 1,000 engineers and 1,000 rigs.
- In the spreadsheet, a name that could run as a formula or be changed as a number, such as 007, has a ' before it.
