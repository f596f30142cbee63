# Archive Loudness Recheck

An HTTP service, on Postgres, that keeps the loudness readings of a broadcaster's archive. When an engineer enters a new delivery spec, it has only those programs measured again whose verdict could change, given each reading's uncertainty. A failed measurement is retried with growing delays, and in the end given up and reported. If its recording is lost, it can be written off. A spec can be previewed first, and withdrawn if it was a mistake. Staff search the archive by verdict, spec and date.

## Running it

    stet build
    export ADMIN_TOKEN=$(openssl rand -hex 16) METER_URL=http://127.0.0.1:9000 METER_TOKEN=secret
    kit/bin/with-database tmp/main &

`with-database` starts a development database on the installed Postgres (14 or later). With `DATABASE_URL` set, run the program by itself. Several copies can share one database. Each has up to 16 connections to it, or `SQL_POOL`, and a quarter as many again for previews.

| Setting | |
|-|-|
| `ADMIN_TOKEN` | The first admin's token, of at least 16 bytes |
| `METER_URL`, `METER_TOKEN` | The service that measures, and the bearer token that it's sent |
| `METER_SLOTS` | How many measurements each copy asks for at once: 4 by default, and up to 512 |
| `METER_TIMEOUT` | How long a measurement may take: `1h` by default |
| `HOST`, `PORT`, `HOSTS` | Where it listens (127.0.0.1:8080 by default), and the names that it answers to |

Enter the spec that's in force, add the archive, and then change the spec:

    api() { path=$1; shift; curl -s "127.0.0.1:8080$path" -H "Authorization: Bearer $ADMIN_TOKEN" "$@"; }
    api /specs --json '{"name": "R 128", "limits": {"target": -23, "tolerance": 1, "peak_ceiling": -1}}'
    api /items --json '{"items": [{"reference": "news-0412", "title": "Evening News",
      "aired_on": "2020-04-12", "measured_on": "2020-04-13", "reading":
      {"loudness": -22.45, "loudness_uncertainty": 0.1, "true_peak": -3, "peak_uncertainty": 0.2}}]}'
    api /specs --json '{"name": "Tighter", "limits": {"target": -23, "tolerance": 0.5, "peak_ceiling": -1}}'
    api /items -G --data-urlencode 'filter=spec_id = 2 and verdict != "compliant" and aired_on >= 2020-01-01'

## Routes
Each takes a bearer token. An admin may do what an engineer may, and an engineer what staff may. A list gives up to 200 `items`, or `limit`, and a `next` to pass as `after`. A write to the specs or the archive that repeats an `Idempotency-Key` header gets the first reply. A query parameter that a route doesn't take gets a 400 with its name. A route that takes no body gives a 400 for one, unless it's empty or exactly `{}`. Both come after a 401 or a 403, and before an id's 404, and neither applies to `/healthz`.

| Route | Who | |
|-|-|-|
| `POST /specs` | engineer | Puts a spec in force, and says how many items it `requeued` |
| `POST /specs/preview` | engineer | Says what entering that spec would do, and changes nothing |
| `POST /specs/:id/withdraw` | engineer | Withdraws the spec in force, and restores the one that it replaced |
| `GET /specs`, `GET /specs/:id` | staff | The specs, newest first, or one with a count of each verdict |
| `POST /items` | engineer | Adds 1 to 1,000 items, all or none. `reference` is unique, and `aired_on` is optional |
| `GET /items?filter=…&sort=…` | staff | Searches the archive |
| `GET /given-up` | staff | The measurements that were given up and aren't written off, each with its last error. They're also logged |
| `POST /given-up/:id/retry`, `POST /given-up/retry` | engineer | Queues one given-up program again, even if it's written off, or all those in the report |
| `POST /given-up/:id/write-off` | engineer | Writes off a program in the report, as in `{"reason": "Tape lost"}`, with 1 to 500 characters |
| `GET /written-off` | staff | The programs that are written off, by id, each with the report's fields and its `reason` |
| `POST /accounts` | admin | Adds an account, as in `{"name": "ann", "role": "engineer"}` |
| `POST /accounts/:id/token` | admin | Gives the account a new token, and ends its last one. The first admin, account 1, gets a 409, since its only token is `ADMIN_TOKEN` |
| `GET /healthz` | anyone | Whether the server is up. It needs no token |

Levels are in LUFS and dBTP, and are stored exactly, in hundredths. One with a finer fraction is refused, and not rounded.

**Verdicts.** An item is `compliant` if its loudness is within the tolerance of the target and its true peak is at most the ceiling, and otherwise `noncompliant`. Once it's requeued, it's `pending` until it's measured, `failed` between tries, and `given_up` after the sixth failure. The delays are 1, 4, 16, 64 and 256 minutes.

An item that a change doesn't requeue keeps its verdict. If it's still waiting for an earlier change's measurement, both specs wait, and each judges the new reading. So they can end up differing, but only if that reading is outside the old one's uncertainty.

**Previews.** A preview takes the body of `POST /specs`. It gives `requeued` and `verdicts` as they'd be just after entering the spec, `new_measurements`, which is how many of those requeued aren't in the queue already, and `would_pass`, which is how many stored readings meet its limits.

**Withdrawals.** The restored spec comes into force as a new entry, with the next id and the old name and limits. The reply is that entry, with one more field, `cancelled`, which counts measurements. Every spec shows `withdrawn`, and `restores`, which is an id or null. Withdrawing a restoring entry also withdraws what it restores, and so goes one step further back. A spec that isn't in force, or has nothing to go back to, gets a 409.

Each measurement in the queue is cancelled, unless the restored spec is waiting for it or a try of it has failed, even before it was given up and retried. A cancelled item keeps its reading, and has the verdict `cancelled`, for good, under every spec that was waiting for it. A later answer to that measurement is ignored. The new entry requeues nothing. It judges each item by its latest reading, unless its measurement is still open.

**Write-offs.** A program that's written off leaves the report, and a retry of all skips it. Searches and counts still show it as `given_up`. A retry by its id ends the write-off. So does a new spec that requeues it, even if that spec is then withdrawn. If it's given up again, it's back in the report.

**Searches.** A result is an item with its verdict under one spec. That's the spec that was in force for the search's first page, unless the filter names `spec_id` or `spec_name` anywhere. A value that's compared with one of those by `=`, `!=` or `in` has to pick out exactly one spec, or the search gets a 400 that gives the value. Several specs may have one name, and the 400 then gives their ids. But a search by a name leaves out the specs of that name that have been withdrawn or restored, and doesn't count them. Search for those by id: a spec whose id is compared in one of those ways isn't left out, though the name still has to pick out one. All that is judged at the first page, so a withdrawal, or a name that's used again later, doesn't stop a report or change its spec.

Entering or withdrawing a spec never moves a result between a search's pages. Whichever specs it names, a search sorts a result by what it had before a later spec queued it, though it filters by, and shows, what it has now. But a measurement that was already waiting at the first page, or a retry, may still move a program, so that it's repeated or missed, if the sort is by a reading, `measured_on` or `verdict`. During a recheck, the safe sorts are `id`, which is the default, `reference`, `title`, `aired_on`, `spec_id`, `spec_name` and `was_requeued`.

A result always shows the item's latest reading. So beware that a verdict under an old spec may have come from an earlier reading, and the one beside it may contradict it.

A filter has `=`, `!=`, `<`, `<=`, `>`, `>=`, `in (…)`, `contains`, `and`, `or` and `not`, and a sort looks like `-aired_on,title`. The fields are `verdict`, `spec_id`, `spec_name`, `was_requeued`, `aired_on`, `measured_on`, `id`, `reference`, `title` and the four of a reading.

**The meter** is sent `POST /measurements` with `{"reference": "news-0412"}`. It has to answer with a 2xx and a reading, in the form above. Anything else is a failure. The answer needn't have a `reference`, and null counts as none. But if it has one that isn't exactly the text asked for, its reading is invalid, and the error says that the reference differs. Any other extra field is ignored, even `error`.

Each call has an `Idempotency-Key`, and the meter may repeat its answer to one that it has seen. So after a bad status or an invalid reading, the next try has a new key. After a try that got no answer, or that a crash cut short, the next keeps the key, since the meter may have finished that work. But an item that was given up or cancelled always has a new key when it's queued again.

**Backups.** Use Postgres's own tools, and stop the server for a restore. It needs no other step: a key depends on its program's reference, so none is sent for two programs. But a restore forgets the tries since the backup, so a program may be sent one of its own earlier keys, and the meter may repeat that reading or failure.

**Size.** With a million items on four cores, a change of spec took 28 to 35 seconds, of which the database's checks were about 7. After an outage that gave up 570,000 of them, a change that requeued those took 80 seconds, and a retry of them all up to 103. A preview took up to a second, even with 512 answers and 300 imports waiting for a change. A withdrawal that cancelled 640,000 measurements took 37 to 48. A write-off took about 10 ms, and a page of either list up to 0.4 seconds. A search of the spec in force took up to about a second, and one of seven specs up to 5. If a report is sorted by a reading, `measured_on` or `verdict`, and a change of spec or a withdrawal comes between its pages, each later page takes about 2. During either, searches and previews go on, and other writes wait for up to 30 minutes, which is as long as a change may take. If it takes over five, a program whose answer was waiting to be saved may be asked for again.

**Upgrading.** Stop the old build first. The migrations check every stored verdict, and give a new key to each item whose last try got a bad answer, which took 19 seconds for 600,000. They also mark each queued item that had been given up, so that no withdrawal cancels it. An older build then won't start, and a search that it began may have to be begun again. If `POST /accounts/1/token` was ever used, the upgrade ends that token.

A try that an older build left unanswered keeps its key, and noting the keys took 21 seconds for a queue of 550,000. Those builds' keys didn't depend on the reference, so one that ran on a restored database may already have sent a key for two programs. The upgrade can't tell, so it doesn't end such a key while it's unanswered, or mend a reading that came of it.

## What's proved
These hold of the functions that decide, in src/loudness.stet and src/recheck.stet, for every reading and every pair of specs:
- An item is requeued exactly when some loudness and peak within its uncertainty pass one spec and not the other. A spec with the same limits as the last requeues nothing.
- An item that isn't requeued gets the same verdict under both specs. If it's pending, failed or given up, the two specs agree until a new reading comes. They agree on that too, if it's within the old reading's uncertainty.
- An item that is requeued is pending or failed. It joins the queue, unless it's there already.
- An item that's pending, failed or given up is never judged compliant. An earlier spec may still show it as compliant, from before it was requeued.
- A withdrawal requeues nothing. It cancels every measurement in the queue, except one that's between tries, one that was given up and queued again, and one that the restored spec is waiting for. Those items stay pending or failed, and one that's given up stays so. The rest are judged by their readings.
- Each failure sets a next try, after a longer delay than the last, until the sixth gives the item up, with the reason. The delays' lengths are only tested.
- After a bad status or an invalid reading, the next try has a new `Idempotency-Key`. After no answer, it keeps its key. Telling those cases apart, and making the key that's sent, are only tested.

These hold of the code around them:
- A try leaves an item measured only if the meter gave a reading, and then with that reading. Any other try leaves it failed or given up. That the count of failures, the next try's time and its key are saved as decided above isn't proved.
- An answer is ignored if its item has left the queue, or has moved on to another key. That each answer is matched with the key that it was sent with is only tested.
- A change of spec or a withdrawal locks the archive before it looks up the spec in force, and goes through the archive at most once. An import inserts its items before it looks up the spec.
- Every route but `/healthz` needs a sign-in. Searches, lists and previews write nothing to the tables.

The proofs stop at the SQL: they don't say which rows a statement reads or changes, or what a lock holds off. So it isn't proved that a decision is given the right facts, such as an item's reading, whether it was once given up, or which specs are waiting for it. Nor is it proved that the decision is then saved. Nothing is proved about what a search finds or what a write-off does. The next two sections say how those are checked.

## What's checked at run time
Postgres refuses a commit that breaks one of these, whichever route or job made it (src/row_rules.stet and src/database.stet). They aren't proved, so a route that broke one would fail, and save nothing:
- Every item has a verdict under the spec in force. It's pending, failed or given up exactly when the item's measurement is, and otherwise it's what the item's reading earns. The same goes for an earlier spec that waits for a measurement, until that settles its verdict or a withdrawal cancels it. Adding a verdict under an earlier spec, which no route does, isn't checked.
- When a spec is entered, an item that isn't requeued has the verdict that it had, and one that is requeued is in the queue.
- A withdrawal restores a spec's limits, requeues nothing and changes no reading. It cancels no measurement that has failed, or that the restored spec is waiting for, and leaves no other in the queue. Nothing else cancels a verdict. An item that was given up is marked as such when it's queued again.
- A verdict of compliant, noncompliant or cancelled is never rewritten, no verdict is removed, and a spec's limits and `restores` never change.
- Only an item that's in the queue gets a new reading, or becomes measured.
- Only an item that's given up is written off, and it has no next try. So until its write-off ends, it can't be queued, its reading stays, and the spec in force shows it as given up.
- An item has one verdict under a spec, so a change can't record it as requeued twice.
- The first admin has no stored token, so changing `ADMIN_TOKEN` ends its only one.
- A queued item has a time for its next try. The count behind the meter's `Idempotency-Key` goes up by one when an item enters the queue, or a failure is recorded that the meter answered, and at no other time.

## What's only tested
- That a change puts each item's stored reading and the right two specs through the proved rule, and so requeues exactly the right items.
- That a preview's numbers are those that entering the spec gives. Both use the proved rule.
- Which spec a withdrawal restores, and which ones it marks as withdrawn.
- That each queued item is tried when it's due, and measured once, and which of the meter's answers count as a reading.
- That searches, counts and both lists show what's saved, so that each given-up program is in exactly one list, and that a retry takes only the items that it's asked for.
- That a write-off touches no other program, that its first reason stays, and that only a retry by id or a spec that requeues the program ends it.
- That every search keeps its spec and its order when a spec is entered or withdrawn between its pages, that a name leaves out withdrawn and restored specs unless their ids are compared too, and that a search which names an unknown spec or a shared name is refused.
- That no route ignores a query parameter or a body.
- That no two programs share a key at the meter, even across a restore, and that an upgrade keeps an unanswered one.
- Who a token belongs to, and what each role may do. A stranger's replies don't depend on the archive, and tokens stay out of the log and the database, except as hashes.
- That changes of spec and withdrawals take turns, and that every other write waits for one.
- That valid requests are accepted, and that the database's rules refuse what they should.

The tests in src/scenes/ run the server with races, crashes, lost replies and generated requests, and compare it with the plain model in src/model.tests. src/row_rules.tests sends bad writes straight to the database. test/archive.py runs two copies of the built program on 13,000 items, against a model of its own. slow/long_change.py is run by hand.
