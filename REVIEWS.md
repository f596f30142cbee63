# Reviews

## 2027-01-07, of commit 3dd9d4c
I ran the built program on Postgres, beside a fake meter. I tried odd text, dates, numbers, filters and places in a list; each route as a stranger and as staff; repeated keys; 15 kinds of answer from the meter, with 512 slots; a stop and a kill during measurements, and a kill during a change; two copies under eight callers, through 500 changes and 240 withdrawals; and changes, withdrawals and searches on up to a million items. To get to a sixth failure, I brought the tries' times forward in the database. I found no wrong verdict, no item wrongly requeued and no 500.

Below, "R 128" is -23 ± 1 and "Tighter" is -23 ± 0.5, both with a ceiling of -1. Every reading has an uncertainty of 0.1, and a true peak of -3 ± 0.2.

### Bugs
**1. A report that names its spec repeats one program and leaves out another, if a spec is entered between its pages.**
- Input: enter "R 128", and add a at -23.56, c at -23.52 and d at -23. `GET /items` with `filter=spec_id = 1`, `sort=loudness` and `limit=1` gives a. Enter "Tighter", and have the meter answer -23.46 for a and -23.6 for c. Then ask for the rest, with `after` and `limit=10`.
- Right answer: c and d, as the same search gives with no filter. README.md says that "a search keeps its spec and its order when a spec is entered or withdrawn between its pages", and its own example of a search names a spec. Rule 9 in NOTES.md only covers searches that name none, but nothing warns that the others can lose a program.
- It gave: a and d, with a 200. So a is in the report twice, and c is never shown. `spec_name = "R 128"` does the same.

**2. A preview waits for a change or a withdrawal that's under way, if the server is busy.**
- Input: `METER_SLOTS=16`, a meter that takes two seconds, and a million items spread evenly from -27 to -19 under "R 128". Enter "Tighter". While its measurements run, enter -24 ± 0.5, and five seconds into that, send a preview.
- Right answer: one in about a second, for the archive as it was before the change. NOTES.md says that "a preview doesn't wait for a change that's under way", and README.md that "searches and previews go on".
- It gave: nothing for 24 seconds, until the change had ended, and then the numbers for the archive after it. It took 0.6 seconds when idle, and searches did go on. It waited as long behind a withdrawal. On 300,000 items it waited with 13 slots and not with 12, and also with the default 4 when nine imports were waiting.

### For the owner to decide
I saw each of these. The first four are gaps that README.md or NOTES.md names.
- **A mistyped spec erases write-offs, even if it's withdrawn at once.** I wrote a program off, entered a target of -32 for -23, and withdrew that. The reason was gone, and the program had six more tries and was back in the report. The preview had given no sign of it. This is the open question in NOTES.md.
- **A report that's read during a recheck can leave out most of its programs.** With seven pending, I read a page of two, sorted by `verdict`. Once their measurements had ended, the next page was empty, and the other five were never shown.
- **A search of an old spec can show `compliant` beside a reading that fails it,** such as -30 under "R 128". Nothing in the result says that the verdict came from an earlier reading.
- **A verdict ignores how uncertain the new reading is.** The meter answered -23 ± 9, and the program became compliant under "Tighter".
- **A route that takes no body ignores one.** `POST /given-up/retry` with `{"ids": [5]}` retried all three programs in the report, and `POST /specs/3/withdraw` with `{"dry_run": true}` withdrew the spec. Should rule 10 cover bodies, as well as query parameters?
- **`contains` ignores case only in ASCII letters,** and README.md doesn't say so. `title contains "ÉCOUTE"` finds "Écoute", but `title contains "écoute"` finds nothing.
