# Notes

## Rules that must always hold
1. When a spec is entered, an item is requeued exactly when its stored reading, widened by its uncertainty, reaches a point where the old and new verdicts differ. The peak is widened as well as the loudness, so a change of the ceiling alone can requeue it.
2. Entering a spec gives an item that it doesn't requeue the same verdict under both specs. If that's pending, failed or given up, the two stay alike until a reading comes, which each spec then judges. They can differ only if that reading is outside the old one's uncertainty, since the new reading is the better one.
3. An item whose measurement has failed or been given up is never shown as compliant under the new spec.
4. One spec change never queues the same item twice. Requeuing an item that's already in the queue adds no measurement, and doesn't reset its tries.
5. A queued item is never forgotten: it's measured, with growing delays after failures, or it's given up and reported, or a withdrawal cancels it.
6. No verdict of compliant, noncompliant or cancelled is ever rewritten.
7. Items and specs are never edited or deleted, except that a measurement replaces an item's reading, an item can be written off, and a spec can be withdrawn. So an imported reading can't be corrected.
8. A withdrawal requeues nothing. It never cancels a measurement that has failed, even if it was since given up and retried, or that the restored spec is waiting for. It cancels every other in the queue. The new entry judges each item by its latest reading, unless its measurement is still open, so its verdict may differ from the withdrawn spec's.
9. An answer to a cancelled measurement is ignored, even if the item has been queued again.
10. A preview changes nothing, and its numbers are what entering the spec at that moment would give.
11. Every program that's given up is in exactly one of the two lists: the report, or those written off.
12. A write-off changes no reading and no verdict, and touches no other program. While a program is written off, it gets no tries. Only a retry by its id, or a new spec that requeues it as it would any other, ends the write-off. That drops its reason, even if the spec is then withdrawn.
13. No two programs ever share a key at the meter, even across a restore from a backup. A key that the meter is recorded as having answered is never sent again. A try that got no answer keeps its key, across restarts, copies and upgrades, but an item that was given up or cancelled has a new key when it's queued again.
14. Entering or withdrawing a spec never moves a result between the pages of any search that's under way, and never makes one that names no spec switch specs.
15. A request is refused rather than answered with a parameter or its body ignored.
16. Only an engineer changes the spec or the archive, and only staff can read them.
17. An account has at most one token that works.

## Other rules

### Items and specs
- Items can't be added until there's a spec. One that's added is judged by its stored reading, and has no verdict under earlier specs.
- A level is within ±999.99, and a tolerance or an uncertainty is from 0 to 999.99. A reference or a spec's name has up to 200 characters, a title 500, and an account's name 100. Dates of measurement are in UTC.
- A preview doesn't wait for a change or a withdrawal that's under way, however many measurements and writes do. It answers for the archive as it was before that.

### Measurements
- A change that requeues an item that was given up gives it six more tries, and it's pending again under every spec that had given it up.
- Any failure counts toward the six, so an outage of the meter uses up tries, and an engineer retries them all afterwards. A try that this server's own crash cuts short doesn't count, and is made again within about five minutes.
- A bad status is an answer even if its body breaks off, and so is a reply that's too large. A 2xx that has a length or is chunked, and breaks off, is no answer, so it keeps its key.
- A withdrawal doesn't break off a call to the meter. The call keeps its slot until it ends, and its program's next measurement waits for it.

### Searches
- A search that compares `verdict` for equality with a word that isn't a verdict is refused. So is one that compares `spec_id` or `spec_name` with `null`, which picks out no spec.
- A program with no `aired_on` has no such field in a result, and sorts after every date. `aired_on = null` finds it, and it's neither before nor after any date in a filter.
- A sort by `verdict` takes a program that was cancelled after the first page as pending, and a result under a spec that was entered since then by the verdict that it first had.
- The later pages of a search such as `spec_id >= 2` or `spec_name != "Old"` take in a spec that's entered meanwhile, unless it has a name that the filter compares by `=`, `!=` or `in`.

### Requests
- A token is checked when a request arrives, so a write that's waiting for a change is saved even if its token is replaced meanwhile.
- A route that takes no body gives its 400 for a body of any size, and for one that's only spaces.
- A write-off's reason is kept as it was sent, even if it's only spaces. A bad reason gets its 400 before an id gets its 404.
