# Notes

## Open questions about the spec
- **What is the minimal witness of a run that lasts many cycles?** The spec asks for the shortest span and the fewest signals, and also for maximal runs. So a violation has both: the whole run, and a witness of one cycle in it. That's the earliest of the cycles that need the fewest signals. If a one-hot group has none high and later two high in the same run, the witness is the later pair, unless the group has only two signals.
- **Does a run end when a one-hot group goes from none high to several high?** No. Both break the same rule, and the cycle after a run has to obey it.
- **What is a trace's format?** The spec gives none. It's text, with a line of 0s and 1s for each cycle.
- **Who manages a team?** The spec has no roles, so all of a team's engineers have the same rights.

## What must always hold
1. Every cycle that breaks a group's rule is in exactly one reported run for that group, and no other cycle is in any.
2. A run is never cut short: the cycles just before and just after it obey the rule.
3. A witness really shows the violation, with signals of that group, and no cycle of the run shows it with fewer.
4. The report is the same however the trace was split into chunks, and whenever the server was restarted.
5. Nobody is given a report until the whole trace has been checked, and it never changes afterward.
6. One team's big upload doesn't hold up another team's check.
7. Nobody outside a team can see or change its traces, reports or rigs.
