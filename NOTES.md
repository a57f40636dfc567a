# Notes

## Rules that must always hold
1. No more nodes are withdrawn for testing than the cap, even across a crash. Each counts from just
   before its drain until it's held or seen back in service, whether it's a suspect or a helper,
   and even while it's being rebooted or after it has been replaced.
2. The watch never starts a test or a reboot, even one for a strike, on a node that still has a job.
3. A failed pair test, even one that crashed, convicts a node only if its partner then passes with
   another.
4. Stopping the watch never passes or fails a test or a reboot.
5. The watch doesn't put back a convicted node until it has passed a test that ran to its end, even
   after a stop or an outage. The operator can, and so does a `reboot` that leaves the node up.
6. No node is forgotten, even across a crash. Each one that's withdrawn stays in `status` until it's
   seen back in service, and one that's held is listed with its evidence.
7. A node that someone else took out of service is never tested, rebooted or put back.
8. The watch puts back a held node only with `--return-after`, and only if it's held for having
   become unavailable.
9. A widespread run (see README.md) never gets a node withdrawn, by either score, however good its
   user's record was. Other users' failures still accuse a bad node during one, and so does a run
   with that node in half or more of its jobs.
10. Completed single-node jobs never hide a node that ruins larger ones.
11. No failed job counts in two cases against the same node, whichever clock is wrong, even across a
    restart. The one exception is a `--window` that's raised past the time for which closed cases
    were kept.
12. A suspect isn't kept waiting on one slow helper past `--partner-wait` while an idle
    trusted node could replace it and the cap has room.
13. Strikes get a node rebooted or held only when it passes in a case that counts (see README.md), so
    one user's failures alone never do. They're no conviction, and nothing calls them one.
14. No node is newly held for strikes while `--repeat-holds` others are, even when cases close
    together or across a crash. No other kind of hold is limited.
15. A crash neither loses a strike nor gives one twice, and the watch wipes none when it puts back a
    held node.

## Other rules
**Points**
- A failure is worth at most 39 points, and a success takes off 20. A user with no record starts at
  20 for a failure, and one user's repeats on the same node count for less and less.
- A job that names one node twice, and no other, is a single-node job.
- A failure that's put down to one node accuses no other. So nodes that share all their failures are
  tested in turn, until one is convicted, held or unavailable.
- A closed case's earlier jobs don't count in its node's favor either. A line that was skipped isn't
  among the jobs that had been listed, and a case in older records knows only of those in its
  evidence.

**Cases**
- At most one case opens in a round, and at most (cap - 1) / 2 are open. Each lists its latest 20
  failed jobs.
- After three failed tests that convict nobody, a suspect returns to service, since the test itself
  may be what's broken.
- A case that waits longer than `--patience` for a test or a reboot is closed.
- A node that's resumed before any listing has shown it drained is drained again, since that looks
  just like a drain that failed.
- A node that passed after a reboot, and that's suspected again within the window, is held with no
  reboot if that case convicts it. A reboot for a strike counts too. If it passes there with one
  strike, it's still rebooted.

**Helpers**
- A partner is withdrawn only once its suspect is empty. Of the trusted nodes that are otherwise
  equal, the one with the fewest jobs is chosen.
- For the length of the window, a node isn't chosen if its last test failed, or if the operator took
  it out of a case. A restart forgets the second.
- A helper that has drained, and is listed with a job again, gets `--partner-wait` from its case's last
  test or reboot, since the job may be the test's own. A new partner has to be tested with the
  suspect afresh, so the old one is kept if the suspect isn't empty or has had its three tries.
- A result, a new helper or a restart starts the wait for a blocked test again. Replacing a helper
  that's slow to drain isn't among the case's three times.
- A partner that fails with its suspect and with a witness gets a case of its own, unless it's held
  for an outage first. The partners in that case don't. If the clock has been set back, that case is
  dated as of the failure.

**Strikes and outages**
- A node that passes after its conviction and reboot gets a strike too, or is held if it had two.
- A longer `--strike-life` brings back the strikes whose cases are still kept, unless they were wiped.
- The watch has begun to put a node back once it has saved its first `resume`, and that's never
  undone. So whoever then resumes the node, however much later, the watch is said to have done it.
- A partner's check is no evidence if it ends after its suspect was held for an outage.
- Jobs on a drained node don't break the wait for `--return-after`.

**Listings and records**
- A job line that can't be read, or that ends over a minute in the future, is skipped with a warning.
- A node listing that's empty, or has a bad line, is refused whole, and that round does nothing.
- A node's name is ASCII letters, digits, `-`, `_` and `.`, and starts with a letter or a digit. A line
  with any other name is a bad line.
- The last line that a test or a reboot prints is taken from the last 200 bytes of its output.
- A watch refuses to start with a cap that's too low for the cases that are already open. It also
  refuses records in which a held node is still counted as withdrawn, or is listed with a case that
  doesn't hold it.
- Closed cases are kept for 30 days or the window, whichever is longer. One that gave a strike is
  kept for `--strike-life` if that's longer still, and one that holds its node for as long as it does.
  If the watch puts that node back, the 30 days or the window count from then, and they never count
  from before its last earlier job.
