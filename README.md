# Where payments started failing

This is an HTTP service for the engineers at a payments company. When the success rate dips, it tells them which traffic is behind the dip, so that they don't have to try filters by hand. A merchant can ask the same about their own traffic.

Collectors upload the attempts and failures of each minute, with five labels: method, bank, region, app version and merchant. You ask about a window of time, and the service compares it with the same hours in earlier weeks. It replies with a short list of the *slices* that explain the extra failures. A slice is the traffic that has one label, such as a bank, or a pair of labels, or else all of the traffic.

## Find an outage

You need Stet, Postgres 14 or later, and curl. From this folder, choose a token for the admin and start the service, which starts a database of its own. It's ready when the last line prints `ok`, and server.log says why if it never is:

    export ADMIN_TOKEN=$(openssl rand -hex 16)
    stet run > server.log 2>&1 &
    until curl -sf 127.0.0.1:8080/healthz; do sleep 1; done

As the admin, add a collector to upload counts and an engineer to ask about them:

    post() { curl -s "127.0.0.1:8080/$1" -H "Authorization: Bearer $2" -H 'Content-Type: application/json' -d "$3"; }
    token() { post accounts "$ADMIN_TOKEN" "$1" | sed 's/.*"token":"\([^"]*\)".*/\1/'; }
    COLLECTOR=$(token '{"name": "gateway-1", "role": "collector"}')
    ENGINEER=$(token '{"name": "asha", "role": "engineer"}')

Upload two banks' counts for noon on December 25 and January 1, and ask about the later hour:

    REST='"method": "upi", "region": "MH", "app_version": "5.1", "merchant": "acme"'
    post counts "$COLLECTOR" '{"counts": [
      {"minute": "2026-12-25T12:00:00Z", "labels": {"bank": "HDFC", '"$REST"'}, "attempts": 1000, "failures": 100},
      {"minute": "2026-12-25T12:00:00Z", "labels": {"bank": "SBI", '"$REST"'}, "attempts": 1000, "failures": 50},
      {"minute": "2027-01-01T12:00:00Z", "labels": {"bank": "HDFC", '"$REST"'}, "attempts": 9000, "failures": 900},
      {"minute": "2027-01-01T12:00:00Z", "labels": {"bank": "SBI", '"$REST"'}, "attempts": 1000, "failures": 450}]}'

    ask() { curl -s "127.0.0.1:8080/explanation?from=${1}T12:00:00Z&to=${1}T13:00:00Z" -H "Authorization: Bearer $ENGINEER"; }
    ask 2027-01-01

HDFC has the most failures, but only because its traffic grew. SBI went from 5% to 45%, so the reply names SBI:

    {"attempts": 10000, "failures": 1350, "expected_failures": 950, "extra_failures": 400,
     "slices": [{"labels": {"bank": "SBI"}, "attempts": 1000, "failures": 450,
                 "expected_failures": 50, "explained_failures": 400, "elsewhere": null}],
     "explained_failures": 400, "leftover_failures": 950, "leftover_extra_failures": 0,
     "history": {"attempts": 2000, "failures": 150, "left_out_attempts": 0,
                 "left_out_failures": 0, "passed_over_attempts": 0}}

- The expected failures are what this traffic would have had at its usual rates. The extra failures are the rest, and are negative if it did better than usual.
- Each *entry* in `slices` explains its own extra failures, and leaves out the traffic of the entries above it. Sharper and larger outages come first.
- An entry whose `labels` is `{}` is all of the remaining traffic, as when your own gateway breaks.
- `leftover_failures` are those that no entry explains, and `leftover_extra_failures` are the extra ones that none does.
- `history` has the counts of the earlier weeks.

When you've finished, `kill %1` stops the service. Its data is kept, so remove the folder that server.log names before you try the example again.

To use a database of your own, point `DATABASE_URL` at an empty one, and the service creates its tables there. `stet build` writes the program to tmp/main, and `HOST` and `PORT` change where it listens.

## Routes

| Route | Who may call it | What it does |
|-|-|-|
| `POST /counts` | Collector | Saves up to 10,000 counts in 8 MiB. A count has up to a billion attempts, and each label has 1 to 100 bytes |
| `GET /explanation` | Engineer, merchant | Explains the minutes from `from` up to `to`, which is left out. A merchant gets only their own traffic |
| `POST /incidents` | Engineer | Takes a `title` of 1 to 200 characters, `from`, a later `to` and `labels`, and returns them with an `id` |
| `GET /incidents` | Engineer | Lists incidents by id, in pages as accounts are. An optional `from` keeps those that end after it, and `to` those that start before it |
| `PUT /incidents/:id` | Engineer | Replaces all four fields of anyone's incident |
| `DELETE /incidents/:id` | Engineer | Removes it |
| `POST /accounts` | Admin | Takes a `name` and a `role` of `collector`, `engineer` or `merchant`, and returns an `id` and a `token`. A merchant's also takes the `merchant` label |
| `GET /accounts` | Admin | Lists accounts. Pass a page's `next` as `after` |
| `POST /accounts/:id/token` | Admin | Gives the account a new token, in place of any that it had |
| `DELETE /accounts/:id/token` | Admin | Revokes its token |
| `GET /healthz` | Anyone | Says that the server is up |

Times are RFC 3339, on a whole minute. In a query, write India's offset as `%2B05:30`. A window is a week at most. `/explanation` also takes `weeks` of history (1 to 12, 4 by default), a `limit` on entries (1 to 10, 5 by default), and a `merchant` to ask about.

### Keep an old outage out of what's usual

An outage in the earlier weeks counts as usual, and can hide the next one. To go on with the example, SBI fails 20% a week later and gets no entry. Once you record its first outage as an *incident*, it's named again, and explains 150 failures:

    post counts "$COLLECTOR" '{"counts": [
      {"minute": "2027-01-08T12:00:00Z", "labels": {"bank": "HDFC", '"$REST"'}, "attempts": 1000, "failures": 100},
      {"minute": "2027-01-08T12:00:00Z", "labels": {"bank": "SBI", '"$REST"'}, "attempts": 1000, "failures": 200}]}'
    ask 2027-01-08

    post incidents "$ENGINEER" '{"title": "SBI was down", "labels": {"bank": "SBI"},
      "from": "2027-01-01T12:00:00Z", "to": "2027-01-01T13:00:00Z"}'
    ask 2027-01-08

An incident covers the counts that have all of its labels, from `from` up to `to`, and `{}` covers all traffic. Every explanation leaves those counts out of its earlier weeks, and never out of its window. But an incident is *passed over* if, with every incident applied, no earlier attempt with its labels would be left. Otherwise a bank that always fails more than the others would be blamed.

In `history`, `attempts` and `failures` are those that were used, and the left-out ones are all the others. `passed_over_attempts` are those that an incident covers, but that were used.

### See whether other merchants have the same trouble

When an engineer asks about one `merchant`, they see what that merchant would. Each entry's `elsewhere` also has the window's `attempts` and `failures` for the same slice at all of the other merchants together. If a bank fails 35% for acme and 5% elsewhere, look at acme's setup before you call the bank.

`elsewhere` is null in an explanation of all merchants, and when a merchant's own account asks. It's also null if the others' counts can't be read in the request's two minutes. Each million takes about a second.

## How it decides

A *combination* is the traffic that has the same five labels. Each is expected to fail at its own earlier rate, or at an estimate from similar traffic if it has little history. A new app version is expected to fail as the older ones did.

Rates drift from week to week, so a slice is only listed if its extra failures are more than chance plus a *margin*. The margin is ordinarily a tenth of its expected failures. It's half or more for a rough estimate, such as a new merchant's.

A combination is *well known* if it has the ordinary margin, and at most ten times the attempts of the history behind its usual rate. The rest, such as a small merchant's sale, is *uncertain*. An outage that shows in a slice's well-known traffic is listed whole if its uncertain traffic rose about as much.

A label or pair is only listed if other traffic was spared, or if it was hit clearly harder than the rest. Otherwise the entry is `{}`. NOTES.md has the finer rules.

## What's proved, and what's only tested

A proof holds for every input, and a test for the inputs that it tries. No proof can see what a SQL statement does, so the proofs start at the rows that the database returns, and end just before the reply is written as JSON. They cover every explanation that's returned, but don't rule out a panic or a timeout. Below, the earlier weeks don't include what incidents leave out.

### Proved

**The numbers add up.**
- No failure is claimed twice. An entry has exactly the attempts and failures that have its labels and are in no entry above it. It explains at least one of those failures, and the rest are its expected ones.
- Each row is added to the combination that has its labels, and the reply explains all that was added. Explained and leftover failures add up exactly to the window's total, and so do the extra ones.
- Expected failures are what each combination's own earlier rate gives, added and rounded up, if each has 100 earlier attempts or as many as in the window. That's rare with many merchants. Otherwise it's only proved that they're at least what the combinations with that much history give.
- There are at most `limit` entries, each has at most two labels, and nothing is listed after `{}`.

**Growth isn't blamed.**
- A label or pair is never listed if its overall failure rate is no higher than before, however much its traffic grew. That holds for any history but none at all, or one or two failures in under ten attempts.
- No entry is listed, `{}` included, if each of its combinations failed at no more than its own earlier rate. This doesn't cover an entry in which a new combination has a failure.
- A label or pair is never listed if it has all of the attempts that the entries above it leave.

**A clear outage gets an entry,** though it isn't proved which, and [other outages may get none](#outages-that-get-no-entry). This holds for a window of up to ten billion attempts, in which no combination has more attempts than in the earlier weeks together, so none is new. If the list is shorter than `limit`, the traffic that's in no entry has neither of these:
- A clear outage of all of it, which is 1,000 failures or more, and twice as many as expected.
- A clear outage of one label or pair that also fails ten points more than usual, and whose overall rate has at least doubled. The rest of that traffic has to have at least as many attempts, usually fail at most 25% of them, and be no more than half a point worse.

**Incidents only leave out history.**
- Just the counts that an incident covers are left out, unless it's passed over. `history` has the counts that were used. With the left-out ones they add up exactly to the earlier weeks' totals, and `passed_over_attempts` is as described above.
- No incident changes the window's attempts or failures, or leaves a question with no history.
- The earlier hours are read in stretches that have each minute once, and no incident starts or ends inside one.

**Merchants are kept apart.**
- Only an engineer may ask about traffic other than their own. A merchant who names another is refused before any counts are read.
- `elsewhere` is null unless an engineer asks about one merchant. Then every entry has it, or none does because time ran short, and it changes nothing else in the reply.
- Each count that's added to `elsewhere` goes to just the first entry that has its labels, apart from any merchant label.

It's also proved that a window is refused for its length just if it's empty or longer than a week. Sorting an upload loses no count, and refuses it just if two have the same minute and labels.

### Checked as it runs

- Each row that's read as a merchant's own is checked to have their label, and each in an `elsewhere` is checked not to. Any other ends the request with 500. It's proved that their explanation comes only from rows that passed, and the compiler checks that no other route uses the functions through which a question reads counts.
- The database checks on every write that a count has no more failures than attempts, that a collector has one for each minute and labels, that just the merchants' accounts have a label, and that an incident ends after it starts.

### Only tested

- **Which slice is named is only tested,** and so is the ranking. So is finding a smaller outage, a collapse, or any outage in a window that has a new combination or a short history. The tests use worked examples, and random traffic with planted outages for up to 1,000 merchants.
- **It's only tested that growth into new combinations gets no other slice blamed.** The same goes for estimated rates, rollouts, sales, noise and a rise that all of the traffic shares. Chance in a short history may get an entry in at most 5 of 100 draws.
- **All of the SQL is only tested.** Tests compare it with a plain list, on random uploads, incidents and questions. They also check that every batch of rows is used once, that no incident changes a stored count, and that a question reads only its own hours.
- Tests check that a token leads to the right account, who may call what, and that no reply to a merchant changes with another's traffic. How long a reply takes, and `busy`, do depend on other callers.
- Tests check that an upload is saved whole and counted once, through races, crashes and retries, and that it's on both sides of a comparison or on neither. A comparison that runs out of time has to send its entries all the same.
- Scripts try the largest upload, 500,000 combinations, a comparison with a million others, and how many explanations run at once. They also check that Postgres doesn't sort the counts, so that a question with fewer `weeks` takes no longer.

To check all of this, run `stet prove --thorough` and then `stet test --thorough --scripts`.

## Limits

### What a short history can hide

**A short history can hide the loss of at most half of the payments that would usually have succeeded, unless chance explains the loss.** A slice that loses more has *collapsed*, and no margin hides it. Chance explains it if the present rate could give so good a history one time in twenty, or if only a handful of payments were lost. So a version that failed 3 of 10 trial payments, and now has thousands, is listed by the time it fails 68%. One that failed 9 of 10 is only listed when practically all fail.

Chance counts even if the history has no failures. A merchant who had none in 20 payments and now fails 5% gets no entry, and one who now fails 60% does.

### Outages that get no entry

These outages aren't listed, though their failures are still in `leftover_failures`.

- **A small rise,** which is within chance plus the margin, and short of a collapse.
- **A rise in uncertain traffic alone** that's within its wider margin or chance, as when a new merchant fails 14% where 10% is usual.
- **A mild rise in all of the well-known traffic, beside a large sale that shows little of it.** The sale's history may be too short to show that it was spared, or unlucky enough to hide that it was hit.
- **A rise that a short history excuses.** A combination that once failed one of two payments may fail half of them. A version that failed 4 of 50 may fail 14%, which is within chance of that, even if it now has all of the traffic.
- **A total outage after a trial in which every payment failed,** such as 3 of 3. That counts as its usual rate.
- **A rise in a label or pair whose overall rate hasn't clearly risen,** because its traffic moved to safer payments, as it can in a sale. The parts of it whose rates did rise can still be listed.
- **An outage beside traffic that always fails,** which can't show that it was spared. It's only listed, as `{}`, if all of the traffic passes its margin or has collapsed.
- **An outage that the earlier weeks had too,** since that counts as usual, unless it's recorded as an incident that isn't passed over.

### Other limits

- **A new version is judged by all of the older ones together, whatever their platform.** If Android usually fails more than iOS, a healthy Android release can be blamed, and a broken iOS one missed.
- **A small trial doesn't always show a usual rate.** A label or pair with under ten earlier attempts is mostly judged by similar traffic, and so is a version whose trial wasn't clearly worse than the older ones. If it always fails more than they do, it can be blamed for growing.
- **In noise, a moderate rise in everything sometimes names a label.** So can any rise in everything, if the other labels' histories are so short that their estimates hide theirs.
- **More than ten labels that are hit equally may be listed one by one,** if much else is healthy.
- **One stray attempt keeps an incident from being passed over.** A bank that always fails more can then be blamed, since next to none of its history is left.
- **Hundreds of small incidents can bring a very large question to 507.** A day of 100,000 combinations ran out of memory with 200 in its earlier hours.
- **An unknown name in a query is ignored, and so is an empty `merchant`.** With `merchnt=acme`, an engineer gets the explanation of all traffic.
- **Two accounts can take all four places** for a server's running explanations, since each may have two. Anyone else waits, and gets 503 `busy` after 30 seconds.

### How long it takes

- An explanation of 500,000 combinations took 6 to 10 seconds. With 100,000 merchants among them and ten entries, it took 10 to 29. Uncertain traffic nearly doubles the time.
- With 100 incidents in its hours, that took up to half as long again. With 1,000 it took twice as long, and with 10,000 two minutes.
- A day of 6,000 combinations a minute took 10 seconds with `weeks=1`, and 20 with 4. slow/busy_day.py measures that.

## Changing it

The top of src/main.stet says what each module does, and NOTES.md has the rules that must always hold. The tests in src/search/ are about which slices are listed, and those in src/scenes/ call the real server.
