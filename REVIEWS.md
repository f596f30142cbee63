# Reviews

## 2027-01-07, of commit 3dd9d4c
I ran the built program on Postgres, beside a fake meter. I tried odd text, dates, numbers, filters and places in a list; each route as a stranger and as staff; repeated keys; 15 kinds of answer from the meter, with 512 slots; a stop and a kill during measurements, and a kill during a change; two copies under eight callers, through 500 changes and 240 withdrawals; and changes, withdrawals and searches on up to a million items. To get to a sixth failure, I brought the tries' times forward in the database. I found no wrong verdict, no item wrongly requeued and no 500.

Below, "R 128" is -23 ± 1 and "Tighter" is -23 ± 0.5, both with a ceiling of -1. Every reading has an uncertainty of 0.1, and a true peak of -3 ± 0.2.

### Bugs
**1. A report that names its spec repeats one program and leaves out another, if a spec is entered between its pages.**
- Input: enter "R 128", and add a at -23.56, c at -23.52 and d at -23. `GET /items` with `filter=spec_id = 1`, `sort=loudness` and `limit=1` gives a. Enter "Tighter", and have the meter answer -23.46 for a and -23.6 for c. Then ask for the rest, with `after` and `limit=10`.
- Right answer: c and d, as the same search gives with no filter. README.md says that "a search keeps its spec and its order when a spec is entered or withdrawn between its pages", and its own example of a search names a spec. Rule 9 in NOTES.md only covers searches that name none, but nothing warns that the others can lose a program.
- It gave: a and d, with a 200. So a is in the report twice, and c is never shown. `spec_name = "R 128"` does the same.

**2. A preview waits for a change or a withdrawal that's under way, if the server is busy.**
- Input: `METER_SLOTS=16`, a meter that takes two seconds, and a million items spread evenly from -27 to -19 under "R 128". Enter "Tighter". While its measurements run, enter -24 ± 0.5, and five seconds into that, send a preview.
- Right answer: one in about a second, for the archive as it was before the change. NOTES.md says that "a preview doesn't wait for a change that's under way", and README.md that "searches and previews go on".
- It gave: nothing for 24 seconds, until the change had ended, and then the numbers for the archive after it. It took 0.6 seconds when idle, and searches did go on. It waited as long behind a withdrawal. On 300,000 items it waited with 13 slots and not with 12, and also with the default 4 when nine imports were waiting.

### For the owner to decide
I saw each of these. The first four are gaps that README.md or NOTES.md names.
- **A mistyped spec erases write-offs, even if it's withdrawn at once.** I wrote a program off, entered a target of -32 for -23, and withdrew that. The reason was gone, and the program had six more tries and was back in the report. The preview had given no sign of it. This is the open question in NOTES.md.
- **A report that's read during a recheck can leave out most of its programs.** With seven pending, I read a page of two, sorted by `verdict`. Once their measurements had ended, the next page was empty, and the other five were never shown.
- **A search of an old spec can show `compliant` beside a reading that fails it,** such as -30 under "R 128". Nothing in the result says that the verdict came from an earlier reading.
- **A verdict ignores how uncertain the new reading is.** The meter answered -23 ± 9, and the program became compliant under "Tighter".
- **A route that takes no body ignores one.** `POST /given-up/retry` with `{"ids": [5]}` retried all three programs in the report, and `POST /specs/3/withdraw` with `{"dry_run": true}` withdrew the spec. Should rule 10 cover bodies, as well as query parameters?
- **`contains` ignores case only in ASCII letters,** and README.md doesn't say so. `title contains "ÉCOUTE"` finds "Écoute", but `title contains "écoute"` finds nothing.

## 2027-01-07, a second review, of commit 0dacc95
The code is the same as in the review above, so its two bugs are still open. I ran the built program on Postgres, beside a fake meter, and looked where that review didn't:
- Upgrades from five earlier builds, with items pending, given up and retried, and then a withdrawal. A backup and its restore.
- Measurements of 7 and 35 minutes across two copies, and the first three delays in real time. Replies from the meter that were chunked, had no length, weren't HTTP or were 900 KB long.
- 300 imports waiting for 70 seconds behind a lock like a change's, while staff searched. Imports that crossed, and database connections that were cut during measurements.
- 400 drawn sorts, read in small pages, with ties and missing dates. Repeated parameters and misspelled fields.
- A million items through 23 changes in a row, and through an outage of the meter that gave up 299,000, with the tries' times brought forward in the database. No change took a minute, and no search a second.

I found one bug. The specs and the readings' other numbers are as above.

### Bugs
**1. After the database is restored from a backup, a program can be given another's reading, and be shown as compliant when it isn't.**
- Input: a meter that repeats its answer to a key that it has seen, as README.md allows. It measures a at -22.6 and b at -22.4. Enter "R 128", and back up with `pg_dump`. Add a at -22.45, enter "Tighter", and let a be measured. Stop the server, restore the backup with `pg_restore`, and start it. Add b at -22.45, and enter "Tighter" again.
- Right answer: b is measured at -22.4, and is noncompliant. Rule 8 in NOTES.md says that "no two programs share a key".
- It gave: b is compliant at -22.6, which is a's reading. The meter was sent a's key for b, and so never measured it. Nothing in the result shows that. Adding the same two programs again after the restore, in the other order, swapped their readings and their verdicts.
- It only happens to programs that are added after the restore, and while the meter remembers the keys. A new, empty database had new keys. `stet doc SQL-OPERATIONS.backups` warns of this kind of repeat, but README.md and NOTES.md say nothing of backups.

### For the owner to decide
I saw each of these.
- **A measurement that outlasts its timeout can be started three times, and then given up.** With `METER_TIMEOUT=1s`, I had the meter take six seconds, and answer 409 to a key that it was still working on. A 409 is a bad status, so the next try had a new key, and the meter began again. None of its three readings was collected. Outside a trial, that takes a measurement that outlasts the timeout and the delay after it.
- **A 2xx that breaks off gets a new key, if it was sent with no length.** The meter sent `HTTP/1.0 200 OK` and half a reading, and closed. That counted as an invalid reading, so the program would be measured twice. NOTES.md says that a 2xx that breaks off keeps its key, and a chunked one did.
- **A reading is taken even if the meter says that it's another program's.** A 200 with a valid reading, `"reference": "someone-else"` and `"error": "tape unreadable"` was saved as the program's measurement. Should fields that aren't a reading's be ignored?
- **A search by `contains` or `like` on `spec_name` takes in withdrawn and restored specs.** After a typo was withdrawn, `spec_name = "R 128"` gave each program once, and `spec_name contains "R 128"` gave each twice, under specs 1 and 3. README.md says that "a search by a name" leaves those out, and seems to mean only `=`, `!=` and `in`.
- **An admin can't list accounts, and two can have one name.** Adding "ann" twice gave ids 2 and 3. A token can only be ended by its account's id, so shutting out someone who has left depends on having kept every id.
