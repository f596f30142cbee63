# Archive Loudness Recheck

A broadcaster's archive holds programs whose loudness has already been measured. When the delivery spec changes, measuring them all again takes weeks. This HTTP service keeps the readings in Postgres. When an engineer enters a new spec, it requeues only the programs whose verdict could change, given each reading's uncertainty, and asks another service, the meter, to measure them. A failed measurement is retried with growing delays, and in the end given up and reported. Staff search the archive by verdict, spec and date.

## Try it
You need Stet, Postgres 14 or later, Python and curl. Build the server, and start it with a development database and a stand-in meter:

```sh
stet build
export ADMIN_TOKEN=a-token-for-this-example METER_URL=http://127.0.0.1:9000 METER_TOKEN=secret
python3 example/meter.py & meter=$!
kit/bin/with-database tmp/main & server=$!
curl -s --retry 30 --retry-delay 1 --retry-connrefused 127.0.0.1:8080/healthz
api() { route=$1; shift; curl -s "127.0.0.1:8080$route" -H "Authorization: Bearer $ADMIN_TOKEN" "$@"; echo; }
```

Enter the spec that's in force today, and add two programs, which the API calls items. Both meet that spec.

```sh
api /specs --json '{"name": "R 128", "limits": {"target": -23, "tolerance": 1, "peak_ceiling": -1}}'
api /items --json '{"items": [
  {"reference": "news-0412", "title": "Evening News", "measured_on": "2020-04-13", "reading":
    {"loudness": -22.55, "loudness_uncertainty": 0.2, "true_peak": -3, "peak_uncertainty": 0.2}},
  {"reference": "quiz-0007", "title": "Quiz Night", "measured_on": "2020-05-02", "reading":
    {"loudness": -23, "loudness_uncertainty": 0.2, "true_peak": -3, "peak_uncertainty": 0.2}}]}'
```

The first reply is the spec, with `"id":1`, and the second is `{"added":2}`. Now halve the tolerance:

```sh
api /specs --json '{"name": "Tighter", "limits": {"target": -23, "tolerance": 0.5, "peak_ceiling": -1}}'
```

The reply is spec 2, with `"requeued":1`. The news could be on either side of the new limit of -22.5, so it's measured again. The quiz passes either way, so it isn't. Give the meter a moment, and search for what was requeued:

```sh
sleep 3
api /items -G --data-urlencode 'filter=was_requeued'
```

The meter has measured the news at -22.4, so it's now noncompliant. `measured_on` will be today's date.

```json
{"items":[{"id":1,"reference":"news-0412","title":"Evening News","measured_on":"2027-01-08",
  "reading":{"loudness":-22.40,"loudness_uncertainty":0.05,"true_peak":-3.00,"peak_uncertainty":0.20},
  "spec_id":2,"spec_name":"Tighter","verdict":"noncompliant","was_requeued":true}]}
```

Stop both with `kill $server $meter`. The development database keeps what you entered.

## What's proved
These hold of the functions that decide, in src/loudness.stet and src/recheck.stet, for every reading and every pair of specs:
- An item is requeued exactly when some loudness and peak within its uncertainty pass one spec and not the other. It's then pending or failed, and joins the queue unless it's there already.
- An item that isn't requeued gets the same verdict under both specs. If its measurement is still open, they also agree on any new reading that's within the old one's uncertainty.
- An item that's pending, failed or given up is never judged compliant. An earlier spec may still show it as compliant, from before it was requeued.
- A withdrawal requeues nothing. It cancels every measurement in the queue, unless that's between tries, was given up and queued again, or is one that the restored spec is waiting for. Those stay open, an item that's given up stays so, and the rest are judged by their readings.
- Each failure sets a next try, after a longer delay than the last, until the sixth gives the item up, with the reason.
- After a bad answer from the meter, an item moves on to its next idempotency key. After no answer, it doesn't.

These hold of the code around them:
- A try leaves an item measured only if the meter gave a reading, and then with that reading. Any other try leaves it failed or given up. An answer is ignored if its item has left the queue, or has moved on to another key.
- A change of spec or a withdrawal locks the archive before it looks up the spec in force, and goes through the archive at most once. An import inserts its items before it looks up the spec.
- Every route but `/healthz` needs a sign-in. Searches, lists and previews write nothing to the tables.

The proofs stop at the SQL. They don't say which rows a statement reads or changes, or what a lock holds off. So it isn't proved that a decision is given the right facts, or is then saved. Nothing is proved about what a search finds or what a write-off does.

## What Postgres checks
These rules aren't proved, but Postgres refuses any commit that breaks one (src/row_rules.stet):
- Every item has one verdict under the spec in force. It's pending, failed or given up exactly when the item's measurement is, and otherwise it's what the reading earns. The same goes for an earlier spec that's still waiting for a measurement. Adding a verdict under an earlier spec, which no route does, isn't checked.
- When a spec is entered, an item that's requeued is in the queue, and any other has the verdict that it had.
- A withdrawal restores a spec's limits, requeues nothing, changes no reading, and cancels just the measurements described above. Nothing else cancels a verdict.
- A verdict of compliant, noncompliant or cancelled is never rewritten, no verdict is removed, and a spec's limits and `restores` never change.
- Only an item in the queue gets a new reading or becomes measured, and it always has a time for its next try. Only one that's given up is written off, and it has no next try.
- An item moves on to its next key exactly when it enters the queue or a bad answer is recorded.
- The first admin has no stored token, so changing `ADMIN_TOKEN` ends its only one.

## What's only tested
- A change or a preview puts each stored reading and the right two specs through the proved rule, and a preview's numbers are those that the change gives.
- A withdrawal restores the right spec, and marks the right ones as withdrawn.
- Each queued item is tried after the delays given below, and measured once. The meter's answers are told apart, matched with their keys and saved as decided.
- No two programs share a key, even across a restore, and an upgrade keeps an unanswered one.
- Searches, counts and both lists show what's saved. A search answers for the right specs, and keeps its order between pages.
- A retry or a write-off touches only the programs that it's asked for, and a write-off ends only as described below.
- Changes of spec and withdrawals take turns, and every other write to the archive waits for them.
- A token signs in its own account, and each role may do only what's listed below. A stranger's replies don't depend on the archive, and tokens stay out of the log and the database, except as hashes.
- Valid requests are accepted, no route ignores a query parameter or a body, and Postgres's rules refuse what they should.

The tests in src/scenes/ run the server with races, crashes, lost replies and generated requests, and compare it with the plain model in src/model.tests. test/archive.py runs two copies of the built program on 13,000 items, against a model of its own, and slow/long_change.py is run by hand. To run the rest, use `stet prove --thorough` and `stet test --thorough --scripts`.

## Settings
With `DATABASE_URL` set, run tmp/main by itself. Several copies can share one database.

| Setting | What it is |
|-|-|
| `ADMIN_TOKEN` | The first admin's token, of at least 16 bytes. Make it random, as by `openssl rand -hex 16` |
| `METER_URL`, `METER_TOKEN` | The meter's address, and the bearer token that it's sent |
| `METER_SLOTS` | How many measurements each copy asks for at once: 4 by default, and up to 512 |
| `METER_TIMEOUT` | How long a measurement may take: `1h` by default |
| `SQL_POOL` | How many connections each copy may have: 16 by default, and a quarter as many again for previews |
| `HOST`, `PORT`, `HOSTS` | Where it listens (127.0.0.1:8080 by default), and the names that it answers to |

## Routes
Each takes a bearer token. An admin may do what an engineer may, and an engineer what staff may.

| Route | Who | What it does |
|-|-|-|
| `POST /specs` | engineer | Puts a spec in force in place of the last, and says how many items it `requeued` |
| `POST /specs/preview` | engineer | Says what entering that spec would do, and changes nothing |
| `POST /specs/:id/withdraw` | engineer | Withdraws the spec in force, and restores the one that it replaced |
| `GET /specs`, `GET /specs/:id` | staff | Lists the specs, newest first, or shows one with a count of each verdict |
| `POST /items` | engineer | Adds 1 to 1,000 items, all or none. `reference` is unique, and `aired_on` is an optional date |
| `GET /items?filter=…&sort=…` | staff | Searches the archive |
| `GET /given-up` | staff | Reports the programs that were given up and aren't written off, each with its last error. They're also logged |
| `POST /given-up/:id/retry`, `POST /given-up/retry` | engineer | Queues one given-up program again, even if it's written off, or all those in the report |
| `POST /given-up/:id/write-off` | engineer | Writes off a program in the report, as in `{"reason": "Tape lost"}`, with 1 to 500 characters |
| `GET /written-off` | staff | Lists the programs that are written off, by id, each with the report's fields and its `reason` |
| `POST /accounts` | admin | Adds an account, as in `{"name": "ann", "role": "engineer"}`, and gives its `id` |
| `POST /accounts/:id/token` | admin | Gives the account a new token, and ends its last one. The first admin, account 1, gets a 409, since its only token is `ADMIN_TOKEN` |
| `GET /healthz` | anyone | Says whether the server is up. It needs no token |

A list gives up to 200 `items`, or `limit`, and a `next` to pass as `after`. A write to the specs or the archive that repeats an `Idempotency-Key` header gets the first reply.

A query parameter that a route doesn't take gets a 400 with its name. A route that takes no body gives a 400 for one, unless it's empty or exactly `{}`. Both come after a 401 or a 403, and before an id's 404, and neither applies to `/healthz`.

## The finer rules

### Verdicts
Levels are in LUFS and dBTP, and are stored exactly, in hundredths. One with a finer fraction is refused.

An item is `compliant` if its measured loudness is within the tolerance of the target and its true peak is at most the ceiling, whatever their uncertainty. Otherwise it's `noncompliant`. Once it's requeued, it's `pending` until it's measured, `failed` between tries, and `given_up` after the sixth failure. The delays are 1, 4, 16, 64 and 256 minutes.

If a spec is entered while an item is waiting for a measurement, both specs wait, and each judges the new reading.

### Previews
A preview takes the body of `POST /specs`. It gives `requeued` and `verdicts` as they'd be just after entering the spec. `new_measurements` is how many of those requeued aren't in the queue already, and `would_pass` is how many stored readings meet the limits.

### Withdrawals
The restored spec comes into force as a new entry, with the next id and the old name and limits. It judges each item by its latest reading, unless its measurement is still open. The reply is that entry, with a count of the measurements that were `cancelled`. A cancelled item keeps its reading, and has the verdict `cancelled`, for good, under every spec that was waiting for it.

Every spec shows `withdrawn`, and `restores`, which is the restored entry's id, or null. Withdrawing a restoring entry also withdraws what it restores, and whatever that restores, and so goes one step further back. A spec that isn't in force, or has nothing to go back to, gets a 409.

### Write-offs
A program whose recording is lost can be written off. It leaves the report, and a retry of all skips it, but searches and counts still show it as `given_up`. A retry by its id ends the write-off. So does a new spec that requeues it, even if that spec is then withdrawn. If it's given up again, it's back in the report.

### Searches
A filter looks like `verdict != "compliant" and aired_on >= 2020-01-01`. It has `=`, `!=`, `<`, `<=`, `>`, `>=`, `in (…)`, `contains`, `like`, `and`, `or` and `not`. A sort looks like `-aired_on,title`. The fields are `verdict`, `spec_id`, `spec_name`, `was_requeued`, `aired_on`, `measured_on`, `id`, `reference`, `title` and the four of a reading.

A result is an item with its verdict under one spec. That's the spec that was in force for the search's first page, unless the filter names `spec_id` or `spec_name` anywhere. A result always shows the item's latest reading, which may contradict a verdict that an old spec gave to an earlier one.

A value that's compared with `spec_id` or `spec_name` by `=`, `!=` or `in` has to pick out exactly one spec. Otherwise the search gets a 400 that gives the value, and the ids of any specs that share the name. A name leaves out the specs of that name that have been withdrawn or restored, unless their ids are also compared in one of those ways. It still has to pick out one that hasn't been. All this is judged at the first page, so a later withdrawal, or a name that's used again, doesn't stop a search or change its spec.

Entering or withdrawing a spec never moves a result between a search's pages. A search sorts a result by what it had before a later spec queued it, though it filters by, and shows, what it has now. But if the sort is by a reading, `measured_on` or `verdict`, a retry or a measurement that was already waiting at the first page may still make it repeat or miss a program. So during a recheck, sort by any other field, such as `id`, which is the default.

### The meter
The meter is sent `POST /measurements` with `{"reference": "news-0412"}`. It has to answer with a 2xx and a reading, as example/meter.py does. Anything else is a failure. If the answer has a `reference` that's neither null nor exactly the text asked for, its reading is invalid, and the error says that the reference differs. Any other extra field is ignored, even `error`.

Each call has an `Idempotency-Key`, and the meter may repeat its answer to one that it has seen. So after a bad status or an invalid reading, the next try has a new key. After a try that got no answer, or that a crash cut short, the next keeps the key, since the meter may have finished that work. An item that was given up or cancelled always has a new key when it's queued again.

## Known limits
- `contains` ignores case only in ASCII letters. So "ÉCOUTE" finds "Écoute", and "écoute" doesn't.
- `contains` and `like` on `spec_name` take in withdrawn and restored specs, so they can show a program under several entries of one name.
- A meter's 409 for work that's under way is a bad status, and the next try starts that work again. So `METER_TIMEOUT` has to outlast the longest measurement.
- A 2xx that's sent with no length and breaks off is an invalid reading, and gets a new key.
- Accounts can't be listed and may share a name, so an admin has to keep their ids.

## Sizes
These times are for a million items on four cores.

| Job | Seconds |
|-|-|
| A change of spec | 28 to 35, or 80 if it requeues 570,000 that were given up |
| A retry of those 570,000 | up to 103 |
| A withdrawal that cancels 640,000 measurements | 37 to 48 |
| A preview, or a search of the spec in force | up to about 1 |
| A search of seven specs | up to 5 |
| A later page sorted by a reading, `measured_on` or `verdict`, once the spec has changed | about 2 |
| A page of the report, or of those written off | up to 0.4 |
| A write-off | about 0.01 |

During a change or a withdrawal, searches and previews go on. Other writes wait for up to 30 minutes, which is as long as a change may take. If it takes over five, a program whose answer was waiting to be saved may be asked for again.

## Backups and upgrades
Back up with Postgres's own tools, and stop the server for a restore. A key depends on its program's reference, so none is sent for two programs. But a restore forgets the tries since the backup, so a program may be sent one of its own earlier keys, and the meter may repeat that reading or failure.

To upgrade, stop the old build first. The new one runs any migrations as it starts, and the slowest have taken about 20 seconds each for 600,000 items. They check every stored verdict, end the keys that got bad answers, and keep a withdrawal from cancelling what had been given up. They also end any token that `POST /accounts/1/token` once gave. If any ran, the older build won't start again, and a search that it began may have to be begun again.

A try that an older build left unanswered keeps its key. Early builds' keys didn't depend on the reference, so one that ran on a restored database may already have sent a key for two programs. The upgrade can't tell, so it doesn't end such a key while it's unanswered, or mend a reading that came of it.
