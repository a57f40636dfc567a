# Notes

## Open questions
- **What if the idle node is given a job while a replacement waits for room?** With a full cap, the
  slow partner has to go back first, which takes a round or two. By then the idle node may be busy,
  or in another case. The case waits for another idle one, since it may take neither a busy node nor
  the one that it replaced. If none comes within `--patience`, it stalls.
- **Should a partner that's unavailable be replaced too?** `--partner-wait` covers only one that's up
  or has jobs. So it's waited for until `--reboot-timeout`, and another is chosen once it's held.

## Rules that must always hold
1. No more nodes are withdrawn for testing than the cap, even across a crash.
2. A test or a reboot never starts on a node that still has a job.
3. A failed pair test convicts a node only if its partner then passes with another.
4. A convicted node isn't put back in service until it has passed a test, except by the operator.
5. A user whose jobs fail everywhere doesn't get nodes withdrawn: a widespread run (see README.md)
   never gets a node withdrawn, however good its user's record was.
6. No node is forgotten: each one that's withdrawn goes back, or is listed as held with its evidence.
7. A node that someone else took out of service is never tested, rebooted or put back.
8. Other users' failures still accuse a bad node during a widespread run, and so does a run with
   that node in half or more of its jobs.
9. A suspect isn't kept waiting on one slow partner past `--partner-wait` while an idle trusted node
   could replace it and the cap has room.
10. A replaced node is never forgotten, and counts toward the cap until it's seen back in service,
    even across a crash.
11. A crashed test convicts a node only if its partner then passes with another, and stopping the
    watch never fails a test.

## Other rules
- Suspects and partners alike count toward the cap, from just before the drain until the node is
  seen back in service. Nothing limits how many nodes are held.
- After three failed tests that convict nobody, a suspect returns to service, since the test itself
  may be what's broken.
- A partner that fails with a good suspect, recovers and passes with another node gets the good one
  convicted. That costs it a reboot, and it's held only if that happens twice.
- A failure is worth at most 39 points, and a success takes off 20. A user with no record starts at
  20 for a failure, and one user's repeats on the same node count for less and less.
- A failed job accuses no other node if it ran on an open suspect, on a node that was later convicted
  or held, or on one that's unavailable. So nodes that share all their failures are tested in turn.
- Once a node's case has closed, its earlier jobs count neither for it nor against it.
- At most one case opens in a round, and at most (cap - 1) / 2 are open.
- A partner is withdrawn only once its suspect is empty. Those with the fewest jobs go first.
- A partner that has drained, and is listed with a job again, gets `--partner-wait` from its case's
  last test or reboot, since the job may be the test's own. Its replacement has to be tested with the
  suspect afresh, so it's kept if the suspect isn't empty or has had its three tries.
- For the length of the window, a node isn't a partner if its last test failed, or if the operator
  took it out of a case. A restart forgets the second.
- A node that's resumed before any listing has shown it drained is drained again, since that looks
  just like a drain that failed.
- A partner that fails with its suspect and with another node gets a case of its own. The partners
  in that case don't.
- A node that a reboot cured, and that's suspected again within the window, is held with no reboot if
  that case convicts it.
- A case that waits longer than `--patience` for a test or a reboot is closed. Its node is held if it
  was convicted, and otherwise returns to service.
- A watch refuses to start with a cap that's too low for the cases that are already open.
- It also refuses records in which a held node is still counted as withdrawn, or is listed with a
  case that doesn't hold it.
- A job line that can't be read, or that ends over a minute in the future, is skipped with a warning.
  A job that the scheduler lists more than an hour late may be missed until the next start.
- A node listing that's empty, or has a bad line, is refused whole, and that round does nothing. A
  node that it leaves out is unavailable.
- A node's name is ASCII letters, digits, `-`, `_` and `.`, and starts with a letter or a digit. A line
  with any other name is a bad line.
- The last line that a test or a reboot prints is taken from the last 200 bytes of its output.
- Closed cases are kept for 30 days or the window, whichever is longer, and always while their node
  is held. Each lists its latest 20 failed jobs.
