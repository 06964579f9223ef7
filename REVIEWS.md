# Reviews

## 2027-01-08, of d90fee9

Two bugs. Neither is in `elsewhere`.

### 1. A pair that grows at its usual rate gets another slice blamed

All counts are for version 5.1 and merchant acme, at 12:00 on December 25 and January 1. An engineer asks about January 1 from 12:00 to 13:00, with `weeks=1`.

| Traffic | Earlier attempts, failures | Window's attempts, failures |
|-|-|-|
| Each of upi at SBI, upi at HDFC and card at HDFC, in each of MH and KA | 10,000, 500 | 10,000, 500 |
| card at SBI in MH | 300, 120 | 300, 120 |
| card at SBI in KA | None | 5,000, 2,000 |

**Right answer:** no entry. Card at SBI failed 40% before and fails 40% now, and all else stayed at 5%. Only the traffic grew, so rule 8 of NOTES.md says that nothing is blamed. No label is new.

**What it did:** listed `{"method": "card", "region": "KA"}`, with 15,000 attempts, 2,500 failures, 1,635 expected and 865 explained. Two thirds of that entry is HDFC's unchanged traffic. With 100 or 200 attempts in MH it's the same entry, explaining 1,355 or 1,070. Growing into another merchant does the same. Nothing is listed if the pair grows within MH, or if what usually fails 40% is a single label.

It also happens in noisy traffic. Draw 20,000 attempts a week that fail 5%, evenly over 300 merchants, 10 regions and seven pairs of method and bank. Add 40 a week for an eighth pair, card at bank b0, which always fails 40%. Give that pair 1,200 in the window, against four weeks of history. `{"bank": "b0"}` was blamed in 14 of 20 draws. With 400 in the window, it never was.

### 2. Asking for fewer weeks of history can take minutes, or time out

Store a count for each of 6,000 combinations in every minute of January 1 (UTC), and of the same day in the four earlier weeks. That's 43 million counts. Combination n, from 0, has method `n/7%4`, bank `n/11%30`, region `n/13%20`, version `n/1000` and merchant `n%1000`. Each count has 20 attempts and 1 failure, except that bank 3 has 8 on January 1. I inserted them by SQL into the empty Postgres 15 of `stet run`, and ran `vacuum analyze`. An engineer asks about the whole day, for all merchants.

| `weeks` | Counts read | Seconds | Postgres's temporary files |
|-|-|-|-|
| 1 | 17 million | 63 | 1.1 GB |
| 2 | 26 million | 103 and 109 | 1.7 GB |
| 3 | 35 million | 27 | None |
| 4 | 43 million | 31 | None |

**Right answer:** the same entry, in about 12 and 19 seconds for `weeks` of 1 and 2, since they read a part of what 3 and 4 do.

**What it did:** took five times that, close to the limit of 120. Which `weeks` are slow depends on what else is stored. With 36 hours of each week stored and asked about, `weeks=1` took 105 s and `weeks=2` took 41. In another table, of 60 million counts and more varied labels, a question with `weeks=1` over 26 million got **504** after 120 s. Adding up those counts in psql took 12 s.

### For the owner to decide

These are as README.md or NOTES.md says, but could hurt someone. I saw each.
- **A few failed trial payments can hide a total outage.** Version 5.2 failed 3 of 3 last week, and now fails all of its 40,000, which is half of the traffic. There's no entry, and `extra_failures` is 0, so nothing in the reply hints at it. So it is when a merchant's one earlier payment failed and all 5,000 fail now, even on a newer version.
- **One stray attempt keeps an incident from being passed over.** A bank failed 350 of 1,000 last week, inside an incident, and had one success a minute after it. Now it fails 300 of 1,000, and is blamed for 250.
- **Two accounts can keep everyone else out.** With two long questions from each, a third account's question about one minute got 503 `busy` after 30 s. Merchants' accounts draw on the same four places.
- **A mistyped filter is ignored.** With `merchnt=acme`, `bank=SBI` or an empty `merchant=`, an engineer gets the explanation of all traffic, and the reply doesn't say so. The documents don't mention this one. An unknown name in a body gets 400.

### Tried, with nothing wrong
- 300 drawn questions against a separate model of `history`, incidents, rule 11 and `elsewhere`, with two collectors and counts at the window's edges. Each merchant's own reply was the engineer's, without `elsewhere`.
- 2,400 small companies with no noise, and a planted outage of one slice, two, everything or nothing. Also 600 noisy ones with sales, rollouts and growth, of which 593 got just the planted answer. In the other seven, five outages got no entry and two healthy slices got one. Those look like the documented limits of faint outages and short histories, but I didn't trace them.
- `elsewhere` over 60 million counts, which was exact in 65 to 88 s, and for a merchant with 486,000 combinations and ten entries.
- Labels with NUL, quotes, a newline, emoji and 100 bytes. The years 0 and 9999. Each role, and a stranger, on each kind of route.
- Twelve of the largest uploads at once, to the same rows and to different ones. One idempotency key from two collectors. A second server killed during uploads, which were then retried.

Not tried: a comparison that runs out of time on the real clock, and 10,000 incidents in one question.
