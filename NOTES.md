# Notes

## Open questions
- **Can a merchant be a slice?** The spec's first line searches four labels, and its second paragraph has five. A merchant is searched like any other label, since one broken integration would otherwise be pinned on a bank or a method.
- **Which total do explained and leftover failures add up to?** It could be all of the window's failures, or only the extra ones. The reply gives both sums, and both are exact.
- **Does an outage in an earlier week count as usual?** Today it does, since the earlier weeks are pooled. That makes the same slice's extra failures look smaller.
- **How long are counts kept?** The spec doesn't say, so nothing is deleted.

## Rules that must always hold
1. No failure is claimed by two slices.
2. Explained and leftover failures add up exactly to the window's total.
3. A slice whose traffic grew at its usual failure rate is never blamed.
4. A merchant sees nothing of another merchant's traffic.
5. An upload is counted whole or not at all, and only once, however often it's sent.
6. A real outage is named by the slice where it happened, and chance alone seldom names one.
