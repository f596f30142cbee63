# Notes

## Open questions about the spec
None.

## Rules that must always hold
1. When a spec is entered, an item is requeued exactly when its stored reading, widened by its uncertainty, reaches a point where the old and new verdicts differ. The peak is widened as well as the loudness, so a change of the ceiling alone can requeue it. A withdrawal requeues nothing.
2. Entering a spec gives an item that it doesn't requeue the same verdict under both specs. If that's compliant or noncompliant, it stays so. If it's pending, failed or given up, the two stay alike until a reading comes, which each spec then judges. They can differ only if that reading is outside the old one's uncertainty, since the new reading is the better one. After a withdrawal, the new entry judges each item by its latest reading, unless its measurement is still open, so its verdict may differ from the withdrawn spec's.
3. An item whose measurement has failed or been given up is never shown as compliant under the new spec.
4. One spec change never queues the same item twice.
5. A queued item is never forgotten: it's measured, with growing delays after failures, or it's given up and reported, or a withdrawal cancels it.
6. Only an engineer changes the spec or the archive, and only staff can read them.
7. An account has at most one token that works.
8. No two programs ever share a key at the meter, even across a restore from a backup. A key that the meter is recorded as having answered is never sent again. A try that got no answer keeps its key, across restarts, copies and upgrades, but an item that was given up or cancelled has a new key when it's queued again.
9. Entering or withdrawing a spec never moves a result between the pages of any search that's under way, and never makes one that names no spec switch specs.
10. A request is refused rather than answered with a parameter or its body ignored.
11. A withdrawal never cancels a measurement that has failed, even if it was since given up and retried, or that the restored spec is waiting for. It cancels every other in the queue.
12. An answer to a cancelled measurement is ignored, even if the item has been queued again.
13. A preview changes nothing, and its numbers are what entering the spec at that moment would give.
14. No verdict of compliant, noncompliant or cancelled is ever rewritten.
15. A write-off changes no reading and no verdict, and touches no other program.
16. Every program that's given up is in exactly one of the two lists: the report, or those written off.
17. While a program is written off, it gets no tries. Only a retry by its id, or a new spec that requeues it, ends the write-off.
18. An imported reading can't be corrected. Only a measurement replaces it.

## Other rules
- One spec is in force at a time, and each new one replaces the last.
- A verdict goes by the measured values, even if their uncertainty straddles a limit.
- The meter is another HTTP service.
- Items can't be added until there's a spec. They and specs are never edited or deleted, except that a measurement replaces an item's reading, an item can be written off, and a spec can be withdrawn.
- An item that's added is judged by its stored reading, and has no verdict under earlier specs.
- A search always shows the item's latest reading, so an old spec's verdict may come from an earlier one.
- Any search that's sorted by `verdict` sorts a program that was cancelled after its first page as pending, and a result under a spec that was entered since then by the verdict that it first had.
- `restores` is the id of the entry that was replaced, which may itself restore another. Withdrawing the entry withdraws all of those.
- A preview doesn't wait for a change or a withdrawal that's under way, however many measurements and writes do. It answers for the archive as it was before that.
- A withdrawal doesn't break off a call to the meter. The call keeps its slot until it ends, and its program's next measurement waits for it.
- A change that requeues an item that's already in the queue doesn't add a measurement, or reset its tries. One that requeues an item that was given up gives it six more, and it's pending again under every spec that had given it up.
- Any failure counts toward the six, so an outage of the meter uses up tries, and an engineer retries them all afterwards. A try that this server's own crash cuts short doesn't count, and is made again within about five minutes.
- A bad status is an answer even if its body breaks off, and so is a reply that's too large. A 2xx that breaks off is no answer, so it keeps its key.
- A new spec requeues a written-off program like any other. That drops its reason, even if the spec is then withdrawn.
- A write-off's reason is kept as it was sent, even if it's only spaces. A bad reason gets its 400 before an id gets its 404.
- A route that takes no body gives its 400 for a body of any size, and for one that's only spaces.
- A token is checked when a request arrives, so a write that's waiting for a change is saved even if its token is replaced meanwhile.
- A search that compares `verdict` for equality with a word that isn't a verdict is refused. So is one that compares `spec_id` or `spec_name` with `null`, which picks out no spec.
- A spec whose id a filter compares by `=`, `!=` or `in` is never left out for its name, wherever in the filter that is. Another comparison, such as `spec_id <= 2`, doesn't bring back a withdrawn or restored spec.
- The later pages of a search such as `spec_id >= 2` or `spec_name != "Old"` take in a spec that's entered meanwhile, unless it has a name that the filter compares by `=`, `!=` or `in`.
- A level is within ±999.99, and a tolerance or an uncertainty is from 0 to 999.99. A reference or a spec's name has up to 200 characters, and a title 500. Dates of measurement are in UTC.
