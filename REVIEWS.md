# Reviews

## 2027-01-08, of d90fee9

Two bugs. Neither is in `elsewhere`.

### 1. A pair that grows at its usual rate gets another slice blamed

All counts are for version 5.1 and merchant acme, at 12:00 on December 25 and January 1. An engineer asks about January 1 from 12:00 to 13:00, with `weeks=1`.

| Traffic | Earlier attempts, failures | Window's attempts, failures |
|-|-|-|
| Each of upi at SBI, upi at HDFC and card at HDFC, in each of MH and KA | 10,000, 500 | 10,000, 500 |
| card at SBI in MH | 300, 120 | 300, 120 |
| card at SBI in KA | None | 5,000, 2,000 |

**Right answer:** no entry. Card at SBI failed 40% before and fails 40% now, and all else stayed at 5%. Only the traffic grew, so rule 8 of NOTES.md says that nothing is blamed. No label is new.

**What it did:** listed `{"method": "card", "region": "KA"}`, with 15,000 attempts, 2,500 failures, 1,635 expected and 865 explained. Two thirds of that entry is HDFC's unchanged traffic. With 100 or 200 attempts in MH it's the same entry, explaining 1,355 or 1,070. Growing into another merchant does the same. Nothing is listed if the pair grows within MH, or if what usually fails 40% is a single label.

It also happens in noisy traffic. Draw 20,000 attempts a week that fail 5%, evenly over 300 merchants, 10 regions and seven pairs of method and bank. Add 40 a week for an eighth pair, card at bank b0, which always fails 40%. Give that pair 1,200 in the window, against four weeks of history. `{"bank": "b0"}` was blamed in 14 of 20 draws. With 400 in the window, it never was.

### 2. Asking for fewer weeks of history can take minutes, or time out

Store a count for each of 6,000 combinations in every minute of January 1 (UTC), and of the same day in the four earlier weeks. That's 43 million counts. Combination n, from 0, has method `n/7%4`, bank `n/11%30`, region `n/13%20`, version `n/1000` and merchant `n%1000`. Each count has 20 attempts and 1 failure, except that bank 3 has 8 on January 1. I inserted them by SQL into the empty Postgres 15 of `stet run`, and ran `vacuum analyze`. An engineer asks about the whole day, for all merchants.

| `weeks` | Counts read | Seconds | Postgres's temporary files |
|-|-|-|-|
| 1 | 17 million | 63 | 1.1 GB |
| 2 | 26 million | 103 and 109 | 1.7 GB |
| 3 | 35 million | 27 | None |
| 4 | 43 million | 31 | None |

**Right answer:** the same entry, in about 12 and 19 seconds for `weeks` of 1 and 2, since they read a part of what 3 and 4 do.

**What it did:** took five times that, close to the limit of 120. Which `weeks` are slow depends on what else is stored. With 36 hours of each week stored and asked about, `weeks=1` took 105 s and `weeks=2` took 41. In another table, of 60 million counts and more varied labels, a question with `weeks=1` over 26 million got **504** after 120 s. Adding up those counts in psql took 12 s.

### For the owner to decide

These are as README.md or NOTES.md says, but could hurt someone. I saw each.
- **A few failed trial payments can hide a total outage.** Version 5.2 failed 3 of 3 last week, and now fails all of its 40,000, which is half of the traffic. There's no entry, and `extra_failures` is 0, so nothing in the reply hints at it. So it is when a merchant's one earlier payment failed and all 5,000 fail now, even on a newer version.
- **One stray attempt keeps an incident from being passed over.** A bank failed 350 of 1,000 last week, inside an incident, and had one success a minute after it. Now it fails 300 of 1,000, and is blamed for 250.
- **Two accounts can keep everyone else out.** With two long questions from each, a third account's question about one minute got 503 `busy` after 30 s. Merchants' accounts draw on the same four places.
- **A mistyped filter is ignored.** With `merchnt=acme`, `bank=SBI` or an empty `merchant=`, an engineer gets the explanation of all traffic, and the reply doesn't say so. The documents don't mention this one. An unknown name in a body gets 400.

### Tried, with nothing wrong
- 300 drawn questions against a separate model of `history`, incidents, rule 11 and `elsewhere`, with two collectors and counts at the window's edges. Each merchant's own reply was the engineer's, without `elsewhere`.
- 2,400 small companies with no noise, and a planted outage of one slice, two, everything or nothing. Also 600 noisy ones with sales, rollouts and growth, of which 593 got just the planted answer. In the other seven, five outages got no entry and two healthy slices got one. Those look like the documented limits of faint outages and short histories, but I didn't trace them.
- `elsewhere` over 60 million counts, which was exact in 65 to 88 s, and for a merchant with 486,000 combinations and ten entries.
- Labels with NUL, quotes, a newline, emoji and 100 bytes. The years 0 and 9999. Each role, and a stranger, on each kind of route.
- Twelve of the largest uploads at once, to the same rows and to different ones. One idempotency key from two collectors. A second server killed during uploads, which were then retried.

Not tried: a comparison that runs out of time on the real clock, and 10,000 incidents in one question.

## 2027-01-08, of e1fe4fb

Three more bugs. The code is as it was in the review above, whose two bugs I didn't try again.

In bugs 1 and 2, all counts are for upi, MH and 5.1. They're in one minute and in the same minute a week before, and the question is about that minute, with `weeks=1`.

### 1. A small merchant whose few earlier payments all succeeded is told that everything broke

Merchant acme, at SBI, had 20 attempts and no failures. Now it has 2,000 attempts and 100 failures, and asks with its own account.

**Right answer:** no entry. Traffic that always fails 5% has no failures in 20 attempts 36% of the time, so this is growth and chance. Rules 6 and 8 of NOTES.md say that neither is blamed, and README.md that uncertain traffic "has to pass its own wider margin and chance".

**What it did:** listed `{}`, with 0 expected failures and 100 explained. So it did with 1, 29, 30, 50 and 99 earlier attempts. With 100 and no failures, which is better evidence of a rise, it listed nothing.

I also drew one merchant's traffic over 30 combinations, with 1,000 attempts in the window and the same failure rate in both weeks. Of 100 draws, this many got an entry:

| Earlier attempts | Always fails 2% | 5% | 10% |
|-|-|-|-|
| 10 | 81 | 56 | 37 |
| 20 | 70 | 34 | 12 |
| 40 | 42 | 13 | 2 |
| 80 | 17 | 2 | 0 |

### 2. One bank is blamed though the other fails just as much

An engineer asks about all merchants.

| Traffic | Earlier attempts, failures | Window's attempts, failures |
|-|-|-|
| Each of the merchants m0 to m99, at SBI | 100, 5 | 100, 90 |
| Each of them at HDFC | 80, 4 | 100, 90 |
| Merchant tiny, at each of the two banks | 20, 1 | 20, 1 |

**Right answer:** the one entry `{}`, with 20,040 attempts, 18,002 failures, 1,002 expected and 17,000 explained. Each bank went from 5% to 9,001 failures in 10,020 attempts, so SBI wasn't hit harder, and the traffic outside it wasn't spared. NOTES.md also says that more than ten labels that are hit equally are `{}`, even if another was spared.

**What it did:** listed `{"bank": "SBI"}`, explaining 8,500, and then the merchants m0, m1, m10 and m11, explaining 85 each. Neither HDFC nor `{}` is listed, and 8,160 extra failures are left over. The same five are listed for a rise to 35%, if tiny has 60 attempts and 3 failures. The answer is `{}` without tiny, or if the earlier counts at HDFC are 100 and 5.

### 3. Recording small incidents makes a question fail with 507

Store 100,000 combinations for January 1 (UTC), and for the same day in the four earlier weeks. Combination n, from 0, has method `n%4`, bank `n/4%25`, region `n/7%20`, version 5.1 and merchant `n/100`. It has a count in each minute m of the day where `m%20` is `n%20`, which makes 36 million counts. Each has 20 attempts and 1 failure, except that bank 3 has 8 on January 1. I inserted them by SQL, and ran `vacuum analyze`.

On each of the four earlier days, record 50 incidents. Incident i, from 0, is for merchant i alone, starts at minute 28i and lasts 42 minutes. An engineer asks about all of January 1, for all merchants.

**Right answer:** bank 3, as it gave in 28 s with no incidents. The 200 incidents cover about 0.15% of the history, and there are a fifth as many combinations as are allowed. NOTES.md does allow 507 over 1 GiB, but only warns of distinct labels and left-out combinations, and README.md tells of 10,000 incidents with 500,000 combinations.

**What it did:** **507** after 37 s, both times that I asked. With 100 incidents that were twice as long and twice as far apart, it answered in 44 s.

### For the owner to decide

I saw each of these.
- **A new version is judged by all older versions together, even another platform's.** Take 20,000 attempts each for `android-5.1`, which fails 10%, and `ios-5.1`, which fails 2%. If Android moves to `android-5.2` and still fails 10%, that version is blamed for 800. If iOS moves to `ios-5.2` and triples to 6%, there's no entry, and `extra_failures` is 0. NOTES.md gives the pooled rate, but rule 8 promises more.
- **In noise, a moderate rise in everything is sometimes pinned on a label,** though rule 7 makes no exception for chance. When all traffic went from 5% to between 6.5% and 10%, with 2,000 to 40,000 attempts, a label or pair was listed in 48 of 1,391 draws, and in 9 of 100 at worst. One reply had version 5.1 at 9.2%, and then `{}` at 9.0%.
- **"More than ten labels that are hit about equally are `{}`" only holds if little else is healthy.** With 20 of 22 equal merchants going from 5% to 35%, it's `{}`. With 20 of 25, it's the first ten by name, with `limit=10`. That may be the better answer, but it isn't what NOTES.md says.

### Tried, with nothing wrong
- 1,400 noisy draws, with 3 or 100 merchants and traffic from a tenth of its history to 20 times it, or in a rollout. Each had no outage, or 25 points more for a bank, a pair or everything. All but three got just the planted answer. One listed two banks before `{}`, and two listed a healthy merchant. I didn't trace those.
- A retry storm at a failing bank, a bank whose traffic stops, an outage of three labels together, and up to six banks down at once.
- A comparison that runs out of time on the real clock, behind a table lock. At 115 s it sent the entry, with `elsewhere` null.
- Callers who hang up on a long question, which frees their places and stops their statements. A database connection cut during a question, which gets 503, and the next is answered. The same question seven times, with no slowing.
- 480 uploads from 16 collectors at once, into a window that was being explained. All were saved, once each.
- An idempotency key with another body, after a refusal, and after the token was replaced. Paging through 250 incidents while deleting some.
- Repeated JSON names and query parameters, a body that's cut short or doubled, odd numbers and times, and one minute written with two offsets.

Not tried: 10,000 incidents in one question.
