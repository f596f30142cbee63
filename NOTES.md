# Notes

## Open questions about the spec
- **Can a mistake be taken back?** No. After a target of 23 is entered for -23, and corrected, every item that was compliant stays pending until it's measured, which may take weeks. Nor can an imported reading be corrected. The alternative is a way to withdraw the last spec.
- **Does a retry keep the key of a sixth try that got no answer?** It does, as after any other try that got none, and so does a change that requeues the item. If the meter hangs on one key for good, that program can't be measured. The alternative is a new key at each retry, which may measure a program twice.

## Rules that must always hold
1. An item is requeued exactly when its stored reading, widened by its uncertainty, reaches a point where the old and new verdicts differ. The peak is widened as well as the loudness, so a change of the ceiling alone can requeue it.
2. A change gives an item that it doesn't requeue the same verdict under both specs. If that's compliant or noncompliant, it stays so. If it's pending, failed or given up, the two stay alike until a reading comes, which each spec then judges. They can differ only if that reading is outside the old one's uncertainty, since the new reading is the better one.
3. An item whose measurement has failed or been given up is never shown as compliant under the new spec.
4. One spec change never queues the same item twice.
5. A queued item is never forgotten: it's measured, with growing delays after failures, or it's given up and reported.
6. Only an engineer changes the spec or the archive, and only staff can read them.
7. An account has at most one token that works.
8. A key that the meter is recorded as having answered is never sent again, and no two programs share a key.
9. Entering a spec never makes a search that names no spec, and is under way, repeat a program or switch specs.
10. A request is refused rather than answered with one of its parameters ignored.

## Other rules
- One spec is in force at a time, and each new one replaces the last.
- A verdict goes by the measured values, even if their uncertainty straddles a limit.
- The meter is another HTTP service.
- Items can't be added until there's a spec. They and specs are never edited or deleted, except that a measurement replaces an item's reading.
- An item that's added is judged by its stored reading, and has no verdict under earlier specs.
- A verdict of compliant or noncompliant is never rewritten. A search always shows the item's latest reading, so an old spec's verdict may come from an earlier one.
- A search that names no spec sorts a program by what it had before a later spec queued it, though it filters by, and shows, what it has now. A measurement that was already waiting, or a retry, can still move a program between pages that are sorted by reading, `measured_on` or `verdict`.
- A change that requeues an item that's already in the queue doesn't add a measurement, or reset its tries. One that requeues an item that was given up gives it six more, and it's pending again under every spec that had given it up.
- Any failure counts toward the six, so an outage of the meter uses up tries, and an engineer retries them all afterwards. A try that this server's own crash cuts short doesn't count, and is made again within about five minutes.
- A bad status is an answer even if its body breaks off, and so is a reply that's too large. A 2xx that breaks off is no answer, so it keeps its key.
- A token is checked when a request arrives, so a write that's waiting for a change is saved even if its token is replaced meanwhile.
- A search that compares `verdict` for equality with a word that isn't a verdict is refused. So is one that compares `spec_id` or `spec_name` with `null`, which picks out no spec.
- The later pages of a search such as `spec_id >= 2` or `spec_name != "Old"` take in a spec that's entered meanwhile, unless it has a name that the filter compares by `=`, `!=` or `in`.
- A level is within ±999.99, and a tolerance or an uncertainty is from 0 to 999.99. A reference or a spec's name has up to 200 characters, and a title 500. Dates of measurement are in UTC.
