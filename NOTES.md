# Notes

README.md explains the terms, such as slice, combination, margin and collapse.

## Rules that must always hold
1. No failure is claimed by two slices.
2. Explained and leftover failures add up exactly to the window's total.
3. Growth is never blamed. A label or pair whose traffic grew at its usual failure rate gets no entry. Nothing gets one, `{}` included, when traffic only grew or changed its mix at its usual rates, even into new combinations, or moved to a new version at the rate of all of the older ones together.
4. A merchant sees nothing of another merchant's traffic.
5. An upload is counted whole or not at all, and only once, however often it's sent.
6. A real outage is named by the slice where it happened. If it's plain in the slice's well-known traffic, it isn't hidden, or pinned on a part of that slice, because new or surging traffic was hit alike. Rule 3 comes first if that traffic has lowered the slice's overall rate.
7. Chance alone, even in a short history, seldom gets an entry, `{}` included.
8. No label or pair is blamed for a rise that all of the traffic shares, unless noise or a short history makes the rise look unequal, or for one that nearly all of the traffic outside it shares. One that has all of the attempts that no entry above it has is never listed.
9. However short its history, no margin hides a slice's collapse. A history in which every payment failed leaves no successes to lose.
10. Incidents only leave counts out of the earlier weeks. They never change a stored count or a window's attempts and failures, and never cause `no_history`. Apart from `history`, an explanation is exactly what it would be had the left-out counts never been uploaded, so the other rules go by the history that was used.
11. Used and left-out counts add up exactly to the earlier weeks' totals.
12. No count is in the `elsewhere` of two entries, and none of the merchant's own counts is in any.

## Other rules

### Counts and accounts
- A collector's count replaces the one that it sent for the same minute and labels. Different collectors' counts add up, so each payment has to be reported by one collector's account.
- An upload is refused whole if any count is bad, or if two have the same minute and labels. A retry that could arrive after a correction needs an `Idempotency-Key` header, or it undoes the correction. A key is remembered for a day.
- Counts may be for any minute, past or future. A minute that was never uploaded counts as no traffic.
- Labels are compared exactly as they're spelled, so "upi" and "UPI" differ.
- Counts are never deleted, even if their collector's token is revoked.

### Questions
- Weeks are 168 hours apart, since India's clocks don't change.
- A merchant's explanation uses only their own history. Asking about another merchant gets 403.
- If the earlier weeks have no attempts in those hours, the reply is 422 `no_history`, and not an empty list.
- A window and its history may have 500,000 combinations of labels. With more, the reply is 422 `too_many_combinations`. One that needs over 1 GiB, as when nearly all of its labels are distinct, gets 507.
- A combination whose counts are all left out doesn't count toward the 500,000, but takes memory while it's read. The other merchants' combinations in `elsewhere` count toward neither limit.
- An entry's `elsewhere` is 0 and 0 if the other merchants have no such counts. History and incidents play no part in it.
- A comparison with the other merchants is given up 115 seconds into a request's 120. Every `elsewhere` is then null, and the rest of the reply is still sent.

### Incidents
- An incident covers counts whenever they were uploaded, and incidents may overlap or repeat.
- An incident's app version is ignored in deciding whether it's passed over, since a version can be judged by the older ones. A merchant's question decides that from their own traffic alone.
- A count that two incidents cover is left out if either of them applies, even if the other is passed over. A count of no attempts doesn't keep an incident from being passed over.
- An incident's label can't be null. The `from` and `to` of `GET /incidents` are separate filters, so they may be equal or in either order. Its times come back in UTC, and `DELETE` returns 204.

### Estimated rates
- An app version is rolling out if it has under 30 earlier attempts, or has more than doubled its share. So is a combination with 30 attempts that has more than doubled its share of those that differ only by version. If it has no rate of its own, it takes the pooled rate of the other versions on the same method, bank, region and merchant, where they have that much history.
- Such a version's own history only moves that rate if it has 30 attempts, and is three standard deviations from the other versions'. The margin is then at least half of that difference, and four standard errors of that history.
- A combination with a short history is excused failures up to its own earlier rate. So are all of a label's, if its short history has clearly more failures than similar traffic did, which takes at least three. Excused failures are no sign that it was spared. A combination is uncertain if a short history could excuse more than its estimate.
- A label with no history, such as a new app version or merchant, has no usual rate. Nor has a label or pair with one or two failures in under ten earlier attempts. It's blamed if it fails clearly more than similar traffic did.

### Margins and chance
A label or pair has *surged* if it now has 30 attempts, and more than twice its earlier share of the traffic.
- The margin is at least half for a rough estimate. That's one for a combination that has 30 attempts, a label that has under 30 earlier attempts or has more than doubled its share, or a pair that has surged. An app version and its pairs never make an estimate rough, and a rate that's taken from other versions isn't.
- A version that's rolling out, or a label or pair that has surged, may fail at up to its own usual rate without any of it being blamed. The margin of its estimates covers that much, both as a share of each rate and as added points.
- That covers a rise within chance too. For a version, that's two standard deviations, from 30 earlier attempts. Another label, a pair, or a version that was clearly worse than the older ones needs ten, and its rise is within chance if its present rate could give so good a history one time in twenty. So a merchant with no failures in 20 may grow and fail 13%.
- A pair gets none of that in the traffic of such a version or label, unless it has a risk of its own. That's a history three standard deviations worse than its labels predict. With three times the predicted failures, two will do, or a window that's no worse.
- Even if it hasn't surged, a label or pair with 30 attempts may fail anywhere at its own earlier rate, if it has such a risk. With 30 earlier attempts, it may do so at the rate of its safest earlier combination, except where the older versions give one.
- The more slices are tried, the more extra failures are put down to chance. A collapse has to lose more successes than that too, which takes a dozen or more.
- An estimate's chance includes that of the history behind it. If that has under 30 attempts or ten failures, it's also worked out at a rate halfway to the window's, so a history with no failures still has some.
- A label that has surged or has more attempts than its history, or a combination with over ten times its own, doesn't collapse by a rise that's within chance of that history.
- A label or pair with 30 or more earlier attempts also needs its overall failure rate to have risen by two standard deviations, or beyond that one time in twenty. With fewer, any rise will do.

### Which slice is named
- Slices are ranked by their extra failures times the rise in their failure rate, so a sharp outage can come before a wider, milder one that explains more. A rise that all of the traffic shares is left out of that.
- `{}` is judged by what its present mix would usually give, so it can be listed when a move to safer traffic has lowered the overall failure rate.
- Traffic gets worse "alike" if each rate gains the same points, or loses the same share of the payments that would have succeeded. So if all rates triple, a bank that goes from 10% to 30% is listed before the rest, which go from 3% to 9%.
- The traffic outside a slice is too thin to tell unless its failures are at least three standard deviations below what the slice's rise would have given it. For a rise from 5% to 35%, that takes about 40 attempts. With that many spared, even a label that has nearly all of the traffic is named.
- That traffic is spared if it isn't too thin, and its own rise is within a tenth of the slice's, plus two standard deviations. Up to ten slices of the same dimensions, or ten single labels, are also judged together, by the traffic outside all of them. So more than ten that are hit about equally are `{}` if little else was spared.
- A slice is hit clearly harder if it would still pass its margin and chance with the rise outside it counted as usual. So against 35% elsewhere, where 5% is usual, it takes 38.5% plus chance, or about 43% with 10,000 attempts on each side. So is one that has collapsed even with twice that rise counted as usual.
- If the outside's usual rate is estimated, it has to differ from the slice by half its own margin too, unless its combinations that have their own rates are enough to tell.
- Those, or its well-known traffic, aren't enough to tell if all of the outside shares the slice's rise. That takes a tenth more failures than expected, and half of the slice's rise, counting excused failures. It also has to pass its margin and chance. But if that traffic is under a tenth of the outside, the rest need only be beyond the chance of its own history, and not even that if it's under a tenth of the slice too.
- A slice's uncertain traffic rose about as much as its well-known traffic if it rose at least a quarter as much, counting excused failures, and neither was hit clearly harder than the other. A sale that was hit clearly harder than the rest of its slice keeps its own entry.
- A single label gives way to two or three of its pairs if together they rank a tenth higher, as when more than a tenth of its traffic is healthy. Among equals, single labels come before pairs, in the order method, bank, region, app version, merchant.
