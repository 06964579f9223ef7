# Where payments started failing

An HTTP service on Postgres that finds the few slices of traffic behind a drop in successful payments. Collectors upload attempts and failures per minute, labeled by method, bank, region, app version and merchant. Ask about a window, and the service compares it with the same hours in earlier weeks, tests every single label and pair, and lists those that explain the extra failures, or says that all of the traffic got worse.

## Running it

It needs Postgres 14 or later, and creates its own tables. Point `DATABASE_URL` at an empty database, and then:

    stet build
    export ADMIN_TOKEN=$(openssl rand -hex 16)
    tmp/main &

It listens on 127.0.0.1:8080, unless you set `HOST` or `PORT`. Add a collector and an engineer, upload some counts, and ask about an hour:

    token() { curl -s 127.0.0.1:8080/accounts -H "Authorization: Bearer $ADMIN_TOKEN" --json "$1" | sed 's/.*"token":"\([^"]*\)".*/\1/'; }
    COLLECTOR=$(token '{"name": "gateway-1", "role": "collector"}')
    ENGINEER=$(token '{"name": "asha", "role": "engineer"}')

    REST='"method": "upi", "region": "MH", "app_version": "5.1", "merchant": "acme"'
    curl -s 127.0.0.1:8080/counts -H "Authorization: Bearer $COLLECTOR" --json '{"counts": [
      {"minute": "2026-12-25T12:00:00Z", "labels": {"bank": "HDFC", '"$REST"'}, "attempts": 1000, "failures": 100},
      {"minute": "2026-12-25T12:00:00Z", "labels": {"bank": "SBI", '"$REST"'}, "attempts": 1000, "failures": 50},
      {"minute": "2027-01-01T12:00:00Z", "labels": {"bank": "HDFC", '"$REST"'}, "attempts": 9000, "failures": 900},
      {"minute": "2027-01-01T12:00:00Z", "labels": {"bank": "SBI", '"$REST"'}, "attempts": 1000, "failures": 450}]}'

    curl -s '127.0.0.1:8080/explanation?from=2027-01-01T12:00:00Z&to=2027-01-01T13:00:00Z' -H "Authorization: Bearer $ENGINEER"

HDFC has the most failures, but only because its traffic grew. So the reply names SBI:

    {"attempts": 10000, "failures": 1350, "expected_failures": 950, "extra_failures": 400,
     "slices": [{"labels": {"bank": "SBI"}, "attempts": 1000, "failures": 450,
                 "expected_failures": 50, "explained_failures": 400, "elsewhere": null}],
     "explained_failures": 400, "leftover_failures": 950, "leftover_extra_failures": 0,
     "history": {"attempts": 2000, "failures": 150, "left_out_attempts": 0,
                 "left_out_failures": 0, "passed_over_attempts": 0}}

- `explained_failures` + `leftover_failures` = `failures`.
- `explained_failures` + `leftover_extra_failures` = `extra_failures`. The two extra counts are negative if the traffic that they cover did better than usual.
- A slice's numbers leave out the traffic of the slices above it.
- Slices are ranked by extra failures times the rise in failure rate, so a sharp outage can come before a wider, milder one that explains more. A rise that all of the traffic shares is left out of that.

### Keeping an outage out of what's usual

A week later, SBI fails 20%:

    curl -s 127.0.0.1:8080/counts -H "Authorization: Bearer $COLLECTOR" --json '{"counts": [
      {"minute": "2027-01-08T12:00:00Z", "labels": {"bank": "HDFC", '"$REST"'}, "attempts": 1000, "failures": 100},
      {"minute": "2027-01-08T12:00:00Z", "labels": {"bank": "SBI", '"$REST"'}, "attempts": 1000, "failures": 200}]}'

    ask() { curl -s '127.0.0.1:8080/explanation?from=2027-01-08T12:00:00Z&to=2027-01-08T13:00:00Z' -H "Authorization: Bearer $ENGINEER"; }
    ask

Its first outage has made 25% look usual, so `slices` is empty. Record that outage as an incident, and ask again:

    curl -s 127.0.0.1:8080/incidents -H "Authorization: Bearer $ENGINEER" --json '{"title": "SBI was down",
      "from": "2027-01-01T12:00:00Z", "to": "2027-01-01T13:00:00Z", "labels": {"bank": "SBI"}}'
    ask

Now the reply names SBI:

    {"attempts": 2000, "failures": 300, "expected_failures": 150, "extra_failures": 150,
     "slices": [{"labels": {"bank": "SBI"}, "attempts": 1000, "failures": 200,
                 "expected_failures": 50, "explained_failures": 150, "elsewhere": null}],
     "explained_failures": 150, "leftover_failures": 150, "leftover_extra_failures": 0,
     "history": {"attempts": 11000, "failures": 1050, "left_out_attempts": 1000,
                 "left_out_failures": 450, "passed_over_attempts": 0}}

An incident covers each count that has all of its `labels`, from `from` up to but not including `to`, whenever it was uploaded. It may have any of the five labels, and `{}` means all traffic. Every explanation, a merchant's too, leaves the covered counts out of its earlier weeks, and never out of its window. Incidents may overlap or repeat.

**An incident is passed over if, with every incident applied, no earlier attempt with its labels would be left.** Otherwise a bank that always fails more than the others would be blamed. Its app version is ignored in that test, since a version can be judged by the older ones. A merchant's question decides this from their own traffic alone.

`history` is about the earlier weeks of the traffic that was asked about:
- `attempts` and `failures` are those that were used.
- `left_out_attempts` and `left_out_failures` are all the others.
- `passed_over_attempts` are those that an incident covers, but that were used.

### Is it failing elsewhere too?

When an engineer asks about one merchant, each entry's `elsewhere` has the `attempts` and `failures` of the same slice at all of the other merchants together. Here SBI fails 35% for acme and 5% for the rest, so look at acme's setup before you call the bank:

    {"labels": {"bank": "SBI"}, "attempts": 10000, "failures": 3500,
     "expected_failures": 500, "explained_failures": 3000,
     "elsewhere": {"attempts": 20000, "failures": 1000}}

It adds up their counts in the window that have the entry's labels, apart from any merchant label, and that don't belong under an entry above. So for `{}` it has all the rest. If there are no such counts, both numbers are 0. History and incidents play no part.

`elsewhere` is null where no comparison can be given:
- In an explanation of all merchants.
- **When a merchant's own account asks,** since a merchant sees nothing of another's traffic.
- If the others' counts can't all be read in the request's two minutes. Each million in the window takes about a second.

### When everything fails more

An entry whose `labels` is `{}` is all of the traffic that isn't in an entry above it, as when your own gateway breaks. In a merchant's explanation, it's all of their own. It has the same numbers as any slice and counts toward `limit`. Nothing is listed after it. It has to pass its margin and chance against what its present mix would usually give, so it can be listed when a move to safer traffic has lowered the overall failure rate.

A label or pair is only listed if other traffic was spared, or if it was hit clearly harder than the rest. So a label that all of the window's traffic has is never listed, but one with nearly all of it is, if the rest was spared.

**Traffic that's too thin to tell doesn't count as spared,** so the entry is `{}`. The traffic outside a slice is too thin unless its failures are at least three standard deviations below what the slice's rise would have given it. For a rise from 5% to 35%, that takes about 40 attempts.

**A little spared traffic doesn't speak for the rest.** If both banks fail alike at every merchant but a tiny one, the entry is `{}`, even if one bank has less history.

### After a short history

Chance in a short history counts, even if it has no failures. A merchant who had none in 20 payments and now fails 5% gets no entry, and one who now fails 60% does. A label or pair may also spread into new combinations at its usual rate, and nothing is blamed for that.

**A short history can hide the loss of at most half of the payments that would usually have succeeded, unless chance explains the loss.** A slice that loses more has *collapsed*, and no margin hides it. Chance explains it if the present rate could give so good a history one time in twenty, or if only a handful of payments were lost. So a version that failed 3 of 10 trial payments, and now has thousands, is listed by the time it fails 68%. One that failed 9 of 10 is only listed when practically all fail.

### During a rollout

A new app version is expected to fail as the older ones did on the same method, bank, region and merchant. Its being new, or gaining share, doesn't widen the ordinary margin of a tenth, though chance in a short history still counts. Other new labels have a margin of half.

### During a sale

**A combination of labels is well known if it has at most ten times the attempts of the history that its usual rate comes from, and is held to the ordinary margin of a tenth. The rest is uncertain.** So a small merchant's sale is uncertain. So is a new merchant, and a combination whose short history could excuse more failures than its estimate.

If a slice's well-known traffic is enough to show an outage, and its uncertain traffic rose about as much, the whole slice is listed. That goes for `{}` too. A rise in the uncertain traffic alone has to pass its own wider margin and chance, or be a collapse.

### Outages that get no entry

Their failures are still in `leftover_failures`. A margin only hides a rise that's short of a collapse.

- **A small rise:** one that's within chance plus the margin, which is ordinarily a tenth of the expected failures.
- **A rise in uncertain traffic alone** that's within its wider margin or chance, as when a new merchant fails 14% where 10% is usual.
- **A mild rise in all of the well-known traffic, beside a large sale that shows little of it.** The sale's history may be too short to show that it was spared, or unlucky enough to hide that it was hit.
- **A rise that a short history excuses.** A combination that once failed one of two payments may fail half of them. A version that failed 4 of 50 may fail 14%, which is within chance of that, even if it now has all of the traffic.
- **A total outage after a trial in which every payment failed,** such as 3 of 3. That counts as its usual rate.
- **A rise in a label or pair whose overall rate hasn't clearly risen,** because its traffic moved to safer payments, as it can in a sale. The parts of it whose rates did rise can still be listed.
- **An outage beside traffic that always fails,** which can't show that it was spared. It's only listed, as `{}`, if all of the traffic passes its margin or has collapsed.
- **An outage that the earlier weeks had too,** since that counts as usual, unless it's recorded as an incident that isn't passed over.

### Other limits

- **A new version is judged by all of the older ones together, whatever their platform.** If Android usually fails more than iOS, a healthy Android release can be blamed, and a broken iOS one missed.
- **A small trial doesn't always show a usual rate.** A label or pair with under ten earlier attempts is mostly judged by similar traffic, and so is a version whose trial wasn't clearly worse than the older ones. If it always fails more than they do, it can be blamed for growing.
- **In noise, a moderate rise in everything sometimes names a label.** So can any rise in everything, if the other labels' histories are so short that their estimates hide theirs.
- **More than ten labels that are hit equally may be listed one by one,** if much else is healthy.
- **One stray attempt keeps an incident from being passed over.** A bank that always fails more can then be blamed, since next to none of its history is left.
- **Hundreds of small incidents can bring a very large question to 507.** A day of 100,000 combinations ran out of memory with 200 in its earlier hours.
- **An unknown name in a query is ignored, and so is an empty `merchant`.** With `merchnt=acme`, an engineer gets the explanation of all traffic.
- **Two accounts can take all four places** for a server's running explanations, since each may have two. Anyone else waits, and gets 503 `busy` after 30 seconds.

## Routes

| Route | Who | What it does |
|-|-|-|
| `POST /counts` | Collector | Saves up to 10,000 counts in 8 MiB. A count has up to a billion attempts, and each label has 1 to 100 bytes |
| `GET /explanation` | Engineer, merchant | Explains the minutes from `from` up to `to`, which is left out. A merchant gets only their own traffic |
| `POST /incidents` | Engineer | Takes a `title` of 1 to 200 characters, `from`, a later `to` and `labels`, and returns them with an `id` |
| `GET /incidents` | Engineer | Lists incidents by id, in pages as accounts are. An optional `from` keeps those that end after it, and `to` those that start before it |
| `PUT /incidents/:id` | Engineer | Replaces all four fields of anyone's incident |
| `DELETE /incidents/:id` | Engineer | Removes it |
| `POST /accounts` | Admin | Takes a `name` and a `role` of `collector`, `engineer` or `merchant`, and returns an `id` and a `token`. A merchant's also takes the `merchant` label |
| `GET /accounts` | Admin | Lists accounts. Pass a page's `next` as `after` |
| `POST /accounts/:id/token` | Admin | Replaces the account's token |
| `DELETE /accounts/:id/token` | Admin | Revokes it |
| `GET /healthz` | Anyone | Says that the server is up |

Times are RFC 3339, on a whole minute. In a query, write India's offset as `%2B05:30`. A window is a week at most. `/explanation` also takes `weeks` of history (1 to 12, 4 by default), a `limit` on slices (1 to 10, 5 by default), and a `merchant`, with which an engineer sees what that merchant would, and `elsewhere` too.

NOTES.md has the finer rules, such as when a slice may be blamed.

## What's proved, and what's tested

No proof can see what a SQL statement does. So the proofs start at the counts and incidents that the database returns, and end at the reply just before it's written as JSON. They cover every explanation that's returned, and don't rule out a panic or a timeout. The counts arrive in batches of rows. What's done with each batch is proved, but that every batch is used, and only once, is only tested.

Below, a combination is the traffic that has the same five labels.

### Proved

Of the reply's own labels and numbers. Here `{}` is an entry too, and the earlier weeks don't include what incidents leave out.
- No failure is claimed twice. An entry's attempts and failures are exactly those that have its labels and are in no entry above it. It explains at least one of those failures, and the rest are its expected ones.
- The window's attempts and failures are those of all the rows. Explained and leftover failures add up exactly to that total, and so do the extra ones.
- Expected failures, of the window and of each entry, are what each combination's own earlier rate gives, added and rounded up. That needs each combination to have 100 earlier attempts, or as many as in the window, which is rare if there are many merchants. Otherwise it's only proved that they're at least what the combinations with that much history give.
- A label or pair is never listed if its failure rate is no higher than in the earlier weeks, however much its traffic grew. That holds for any history but one or two failures in under ten attempts. The rate is that of the whole slice, including what it shares with those above.
- No entry is listed, `{}` included, if each of its combinations failed at no more than its own earlier rate, however their sizes changed. This doesn't cover an entry in which a new combination has a failure.
- **So it isn't proved that growth never gets a different slice blamed.** For a label or pair that grows into new combinations, that's only tested.
- A label or pair is never listed if it has all of the window's attempts, or all that the entries above it leave.
- There are at most `limit` entries, each has at most two labels, and nothing is listed after `{}`.

**A clear outage gets an entry.** This is proved for a window of up to ten billion attempts, in which no combination has more attempts than in the earlier weeks together. One new combination puts a window outside that, so with many merchants, finding an outage is only tested.

If the list is shorter than `limit`, then the traffic that's in no entry has neither of these:
- A clear outage of all of it. That's 1,000 failures or more, and twice as many as expected, whatever the overall rate did.
- A clear outage of any one label or pair, which also fails ten points more than usual, and whose overall rate has at least doubled. The rest of that traffic has to have at least as many attempts, usually fail at most 25% of them, and be no more than half a point worse.

That doesn't say which entry it gets. Outside those conditions, [some outages get none](#outages-that-get-no-entry).

Of the incidents and counts that were read:
- Just the counts that an incident covers are left out, unless the rule above passes it over. The explanation is made from the rest alone, and a combination with nothing left is dropped.
- `history` has the counts that the explanation used. With the left-out ones they add up exactly to the earlier weeks' totals, and `passed_over_attempts` are the used ones that some incident covers.
- No incident changes the window's attempts or failures, or causes `no_history`.
- The earlier hours are cut into stretches that have each minute once, and no incident starts or ends inside one. That the database returns each stretch's own counts is only tested.

Of `elsewhere`:
- It's null unless an engineer asks about one merchant. Then every entry has it, or none does because time ran short.
- Each of the other merchants' counts is added to the first entry that has its labels, apart from any merchant label, and to no other. So none is in two entries.
- The entries are chosen from all of the merchant's own counts that were read, and from no others, and comparing a report changes nothing else in it.

Of the steps around the explanation:
- Each row is added to the combination that has its labels, and to no other. No combination is then dropped or changed. With or without `elsewhere`, the reply is the explanation of all that was read for that question, with its `limit`.
- A window that's empty, or longer than a week, is never read, and no other is refused for its length.
- Sorting an upload loses no count, and refuses it just if two have the same minute and labels.
- Only an engineer's account may ask about other traffic than its own label's. A merchant who names another is refused before any counts are read.

### Checked at run time

- **Each row that's read for a merchant is checked to have their label,** and any other ends the request with 500. It's proved that their explanation, and a `no_history` or `too_many_combinations` refusal, comes only from rows that passed. The compiler checks that no other route uses the functions through which analysts read counts.
- Each row that's added to an `elsewhere` is checked not to have the merchant's label, and one that has it ends the request with 500.
- The database checks on every write that a count has no more failures than attempts, that a collector has one for each minute and labels, that just the merchants' accounts have a label, and that an incident ends after it starts.

### Only tested

- Which slice is named, the ranking, smaller outages, and windows with a short history. So are the rules that noise isn't blamed, and that no label or pair is blamed when all of the traffic gets worse alike. The tests use worked examples, the edges of the thresholds, and randomly drawn traffic with planted outages, for six merchants and for 1,000.
- That chance in a short history gets an entry in at most 5 of 100 draws, that a collapse is listed, and that a little spared traffic doesn't get a label singled out.
- The estimated rate of a combination that has little history, including a new app version's. So is the rule that nothing is blamed when traffic moves to a new version at its usual rates.
- That new or surging traffic doesn't hide an outage that hit it too, or get it pinned on a part of its slice.
- Saving counts and incidents, picking out those in the window and the earlier weeks, and adding them up. That goes for the other merchants' counts too. Drawn uploads, incidents and questions are compared with a plain list.
- That no incident changes a stored count.
- That a question reads only the counts and incidents in its own hours, however many others are stored.
- That Postgres adds up the counts without sorting them, so that less history takes less time. In slow/busy_day.py, which is run by hand, a day of 6,000 combinations a minute took 10 seconds with `weeks=1`, and 20 with 4.
- That a token leads to the right account, and who may call what.
- That the SQL picks out just a merchant's own rows, and that no route's reply to a merchant changes with another's traffic. How long a reply takes, and `busy`, do depend on other callers.
- That an upload is saved whole and counted once, through races, crashes and retries, and is on both sides of a comparison or on neither.
- How many explanations run at once.
- The largest upload, and an explanation of 500,000 combinations, which took 6 to 10 seconds. With 100,000 merchants among them and ten entries, one took 10 to 29. Uncertain traffic needs a second search, which nearly doubles the time.
- The same with 100 incidents in its hours, which took up to about one and a half times as long. Each is compared with each combination, so 1,000 took twice as long, and 10,000 took two minutes.
- A comparison with a million other combinations, and that one which runs out of time still sends the entries. Measured by hand, three million with long labels took 2 to 4 seconds and under 1 MB more memory.
