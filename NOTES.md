# Notes

## Open questions
- **Should closed cases be kept in case `--window` is raised later?** They're dropped after 30 days or
  the window. A restart with a window that reaches further back than that lets a dropped case's jobs
  count again, against rule 20.

## Rules that must always hold
1. No more nodes are withdrawn for testing than the cap, even across a crash.
2. A test or a reboot never starts on a node that still has a job.
3. A failed pair test convicts a node only if its partner then passes with another.
4. A convicted node isn't put back in service until it has passed a test that ran to its end, except
   by the operator. That holds through a stop or an outage.
5. A user whose jobs fail everywhere doesn't get nodes withdrawn: a widespread run (see README.md)
   never gets a node withdrawn, however good its user's record was.
6. No node is forgotten: each one that's withdrawn goes back, or is listed as held with its evidence.
7. A node that someone else took out of service is never tested, rebooted or put back.
8. Other users' failures still accuse a bad node during a widespread run, and so does a run with
   that node in half or more of its jobs.
9. A suspect isn't kept waiting on one slow partner past `--partner-wait` while an idle trusted node
   could replace it and the cap has room.
10. A replaced node is never forgotten, and counts toward the cap until it's seen back in service,
    even across a crash.
11. A crashed test convicts a node only if its partner then passes with another, and stopping the
    watch never passes or fails a test or a reboot.
12. No node is newly held for strikes while `--repeat-holds` others are, even when cases close
    together or across a crash.
13. Strikes get a node rebooted or held only when it passes in a case that counts (see README.md), so
    one user's failures alone never do. They're no conviction, and nothing calls them one.
14. A crash neither loses a strike nor gives one twice.
15. A node that's rebooted for its strikes is empty, and counts toward the cap until it's back or held.
16. Without `--return-after`, the watch puts back no held node. With it, it puts back only those that
    are held for having become unavailable.
17. A node that the watch is putting back stays in `status` until it's seen in service, even across
    a crash.
18. When the watch puts back a held node, none of its strikes is wiped, even across a crash.
19. Completed single-node jobs never hide a node that ruins larger ones. Rule 5 holds for both scores.
20. No failed job counts in two cases against the same node, whichever clock is wrong, even across a
    restart.

## Other rules
- Suspects and partners alike count toward the cap, from just before the drain until the node is
  seen back in service. Only the holds for strikes are limited.
- After three failed tests that convict nobody, a suspect returns to service, since the test itself
  may be what's broken.
- A partner that fails with a good suspect, recovers and passes with another node gets the good one
  convicted. That costs it a reboot, and it's held only if that happens twice.
- A failure is worth at most 39 points, and a success takes off 20. A user with no record starts at
  20 for a failure, and one user's repeats on the same node count for less and less.
- A job that names one node twice, and no other, is a single-node job.
- A failed job accuses no other node if it ran on an open suspect, on a node that was later convicted
  or held, or on one that's unavailable. So nodes that share all their failures are tested in turn.
- Once a node's case has closed, its earlier jobs count neither for it nor against it. Those are the
  jobs that ended by the close, or by the end of the last job that had been listed on that node, if
  that's later. A line that was skipped hasn't been listed.
- A case in older records knows only of the jobs in its evidence as having been listed.
- At most one case opens in a round, and at most (cap - 1) / 2 are open.
- A partner is withdrawn only once its suspect is empty. Those with no strikes go first, and then
  those with the fewest jobs. One that was replaced goes last.
- A replaced partner's place waits for a replacement for `--partner-wait` from when it was let go.
  After that it's filled in the ordinary way, even by a busy node or, failing all others, the same one.
- A partner that has drained, and is listed with a job again, gets `--partner-wait` from its case's
  last test or reboot, since the job may be the test's own. Its replacement has to be tested with the
  suspect afresh, so it's kept if the suspect isn't empty or has had its three tries.
- A partner is replaced for a test that can't run only after a try that ended `--partner-wait` or more
  after the first. A result, a new partner or a restart starts that wait again. Replacing a partner
  that's slow to drain isn't one of the case's three times.
- For the length of the window, a node isn't a partner if its last test failed, or if the operator
  took it out of a case. A restart forgets the second.
- A node that's resumed before any listing has shown it drained is drained again, since that looks
  just like a drain that failed.
- A partner that fails with its suspect and with another node gets a case of its own. The partners
  in that case don't. If the clock has been set back, that case is dated as of the failure.
- A node that passed after a reboot, and that's suspected again within the window, is held with no
  reboot if that case convicts it. A reboot for a strike counts too. If it passes there with one
  strike, it's still rebooted.
- A node that passes after its conviction and reboot gets a strike too, or is held if it had two.
- A strike's age is judged by the `--strike-life` of the command that looks at it. So a longer one
  brings back the strikes whose cases are still kept, unless they were wiped.
- Any held node that's listed as up has been put back, so that wipes its strikes, unless the watch
  had begun to put it back. That includes one that comes back from an outage as up by itself.
- The watch has begun to put a node back once it has saved its first `resume`, and that's never
  undone. So whoever then resumes the node, however much later, the watch is said to have done it.
- A node that the watch is putting back is still held, so it needs no room under the cap. After a
  restart or another outage, its `resume` is tried again only once it has waited again.
- A suspect that had failed a test is put back by `--return-after` like any other, unless it was
  convicted before it was held. A check of its partner that ends after that is no evidence.
- A round that's skipped, as for a listing that's refused, doesn't break the wait for
  `--return-after`. Nor do jobs on the drained node.
- A case that was open in records from before strikes gives none, however it ends.
- A case that waits longer than `--patience` for a test or a reboot is closed. Its node is held if it
  was convicted, and otherwise returns to service.
- A watch refuses to start with a cap that's too low for the cases that are already open.
- It also refuses records in which a held node is still counted as withdrawn, or is listed with a
  case that doesn't hold it.
- A job line that can't be read, or that ends over a minute in the future, is skipped with a warning.
  A job that the scheduler lists more than an hour late may be missed until the next start.
- A node listing that's empty, or has a bad line, is refused whole, and that round does nothing. A
  node that it leaves out is unavailable.
- A node's name is ASCII letters, digits, `-`, `_` and `.`, and starts with a letter or a digit. A line
  with any other name is a bad line.
- The last line that a test or a reboot prints is taken from the last 200 bytes of its output.
- Closed cases are kept for 30 days or the window, whichever is longer. One that gave a strike is
  kept for `--strike-life` if that's longer still, and one that holds its node for as long as it does.
  If the watch puts that node back, the 30 days or the window count from then, and they never count
  from before its last earlier job. Each case lists its latest 20 failed jobs.
