# Reviews

## 2027-01-07, at 39e5028
I ran the built program against a scripted cluster: outages at several steps of a case, failing and
slow commands, stops, suspensions, `kill -9` while nodes were being put back, `nohup`, a second watch,
cut-off and linked records, extreme options, a low open-file limit, and 200,000 jobs of up to 4,096
nodes on 10,000 (`rank` took 3 s). The cap and the rule against testing a busy node weren't
attacked beyond that, since they're proved.

Both bugs use five idle nodes. `p1` to `p4` have three completed jobs each, and `a` has eight failed
jobs from eight users. The watch has `--cap 3 --interval 50ms`.

### Bugs
**1. A test that's cut short by a stop counts as a pass if it exits with 0.**
- Input: `a` fails every test that runs to its end, so it's convicted and rebooted. Its next test
  cleans up on SIGTERM and exits with 0: `trap 'kill $!; wait; exit 0' TERM; sleep 5 & wait`. Send
  SIGTERM to that test, and 50 ms later to the watch. Start another watch.
- Right: the test is run again, and `a` ends up held. README.md says that "a test that's cut short
  because the watch is stopping is no evidence", and allows for the signal reaching the test first.
  By rule 4, a convicted node doesn't go back until it has passed.
- Seen: "test of a with p1 passed after 0s", and the next watch resumed the broken node with no test.
  Doing the same to a bad partner's check got a good suspect convicted and rebooted. With both
  signals sent by one `kill`, it didn't happen in 40 tries.

**2. A partner that fails twice and goes down is put back with no case, as "not a suspect".**
- Input: add `--reboot-timeout 400ms --return-after 300ms`. `a` is good, and `p1` fails every test.
  From its check with `p2`, list `p1` as unavailable until it's held, and then as drained.
- Right: NOTES.md says that "a partner that fails with its suspect and with another node gets a case
  of its own". Without the outage, `p1` gets one, and is convicted and held.
- Seen: the watch resumed `p1` and never opened a case, even after a restart with `--cap 9`.
  `evidence p1` says "not a suspect", and shows neither failed test.

### For the owner to decide
Each of these was seen, and most are in README.md or NOTES.md. The first two go against the ticket's
words.

Outages:
- **An outage alone can wipe strikes.** A node passed, got a strike and was resumed by the watch. The
  power was cut before the next listing, so it was held. It came back as up, and lost the strike with
  no operator involved. The ticket says that none is wiped when the watch puts a node back.
- **A second outage doesn't restart the wait if `nodes` fails or lists nothing during it.** With
  `--return-after 3s`, a node was drained for 0.3 s, left out of empty listings for 3 s, and then
  resumed at the first listing that showed it. The scheduler may well share the power cut.
- **Putting a suspect back untested can hide the bad node.** Good `a` and bad `b` shared all their
  failures. `a` was held for an outage and put back, and kept the blame, so `b` was never tested,
  though `rank` still gave it 160 points.
- A suspect that failed its test and went down is put back, if it's held before its partner's check.
- A convicted node that's held for an outage waits for the operator, but `status` doesn't say why.
  A node whose reboot the power cut made fail waits too.
- Once the watch has tried one `resume`, even in vain, the operator's own `resume` wipes no strikes,
  and the log credits the watch.
- A reboot for a strike doesn't use up the window's reboot if an outage holds the node before its
  next test. It was rebooted again when it was convicted.
- Jobs that a power cut killed accuse their nodes once those are back. Four good users' jobs on one
  node got it a case and a strike.
- With 1,024 open files, 400 slow resumes at once kept `jobs` and `nodes` from starting until they
  ended. All the nodes went back.

Tests and reboots:
- A reboot that exits with 1 on the signal that stops the watch 100 ms later gets its node held.
- A good node is convicted and rebooted after one exit code 255, as from ssh, or if its test prints
  a lot while the watch is suspended past `--test-timeout`.
- A node that's resumed just after a listing is still tested, unless `test` checks for that.

Jobs:
- One good user's eight broken jobs on the same 64 nodes got all 64 withdrawn, one after another.
- One user's 30 failures over three bad nodes accused none. And a widespread run gave a node 195
  points once its first jobs had left the window.
- A good node that shares all of a bad one's jobs can be the one that's held for strikes.
- An unlisted login node in every failed job hides the bad node, with one warning. Failed jobs that
  are listed over an hour late are missed until a restart, with none.

## 2027-01-07, a second look, at 39dc57a
I looked where the first review didn't: clocks that disagree or jump, what each kind of kill leaves
running, commands that fail for just one node, jobs that are listed again with changes, files removed
during a watch, and ordinary mixes of jobs. The code hasn't changed, so the two bugs above remain.

These all went well: records written by two older versions, odd bytes in jobs and test output, a test
that prints without end or wants the terminal, a full or closed standard output, and removing the
program while it runs. So did 80,000 closed cases, and a whole watch on 10,000 nodes with 113 MB of
jobs, which held the bad node in 14 s and used 330 MB.

Both bugs use the cluster of the first review, with `--cap 3`. The clock jumps were tried in the
tests' simulation, and everything else on the built program.

### Bugs
**1. If the scheduler's clock is ahead, the same jobs give strike after strike, and get a good node
held.**
- Input: `--interval 5s`, with tests and reboots that pass at once. The scheduler's clock is 55 s
  ahead, so `a`'s eight failed jobs are listed as ending 55 s from now. No other job ever fails.
- Right: one case and one strike, as when the clocks agree. NOTES.md accepts a job that ends up to a
  minute ahead, and says that "once a node's case has closed, its earlier jobs count neither for it
  nor against it".
- Seen: three cases, each with the same eight jobs as its evidence, and no warning. `a` got a strike,
  then a reboot and another, and after 65 s was "held for repair: it passes its tests but keeps
  ruining jobs". With `--interval 10s` it still got the second case and the reboot.
- At the default interval, a case outlasts that minute. But setting the watch's own clock back an hour
  during the first case got the node held in the same way, with default options and 62 s tests.

**2. Killing the watch by its file leaves a reboot running, which hits the node back in service.**
- Input: `a` needs a reboot. Its first `reboot` starts a subcommand that waits 3 s and then acts, and
  later ones act at once. During the wait, send SIGKILL to both processes that `pidof` finds for the
  program's full path. Start another watch, with `--interval 50ms`.
- Right: the old reboot is dead, or `a` stays drained until it has ended. README.md says that a watch
  "can be killed at any time", and that whatever a command leaves running is killed. Rule 2 is there
  to keep reboots away from users' jobs.
- Seen: the new watch rebooted, tested and resumed `a`. Then the old reboot acted, with `a` up.
  Nothing was left running after SIGKILL to the watch alone or to its group, SIGQUIT, or two SIGINTs.

### For the owner to decide
Each of these was seen. Those in bold matter most.

Bad nodes that get away:
- **One partner that can't be tested blocks every case.** `test` exited with 2 whenever `p1` was in
  it, as README.md suggests for a failed ssh. `p1` was never replaced, and was chosen again for the
  next suspect. Two bad nodes in turn ran out of `--patience` and went back, though three other
  trusted nodes were idle. Every try did print a warning.
- **A node that ruins only large jobs is hidden by its small ones,** though those large jobs are what
  SPEC.md is about. All 100 two-node jobs on it failed, from ten users, and two single-node jobs
  completed there after each. `rank` said "No node is under suspicion."
- **A good node that's out for maintenance hides a bad one** that shared its failed jobs. The watch
  opened no case and gave no warning, while `rank` gave the bad node 160 points.
- **A bad node that takes its partners down is put back.** It failed three tests and returned to
  service, while its three good partners were held.
- A case that runs out of `--patience` clears its node's points, even if it was never tested, or
  failed its only test. A long job did that, and so did having only one trusted node. So did a single
  node whose `resume` kept failing, which left no room for a third node under `--cap 3`.
- If the first `jobs` prints nothing and exits with 0, jobs from over an hour before are never asked
  for again until a restart. There's no warning.
- A convicted node that its reboot leaves up goes back untested, as "returned to service by someone
  else".

Good nodes that suffer:
- **A user whose code fails everywhere still gets nodes withdrawn, if other jobs of hers complete.**
  She had 10,000 completed jobs, then 400 failures over 100 nodes, with one completed job after every
  seventh. All 100 nodes were withdrawn. That follows README.md's rule, but isn't among its limits.
- Two short outages, each of which ended a test with exit code 255, got a good node held as convicted.
  Both nodes were listed as unavailable during each test. `--return-after` doesn't put it back.
- A `reboot` that exits with 255, as ssh may when the node goes down, is run again in every round
  until `--patience` ends. That was 59 reboots here. The node was then held, with none in its evidence.

Jobs and records:
- A job's first line wins, with no warning. Seven failures that were later listed as canceled still
  helped to open a case, while `rank` gave the node 20 points. And if a job is listed with a line for
  each node, only its first node is accused.
- If `lock` is removed from the state folder, a second watch starts. Both then ran every test and
  reboot, on the same nodes at once.
- If `records.json` is removed while the watch has nothing new to save, it isn't written again, even
  at a stop. A convicted node stayed held, but lost its evidence.
- Setting the watch's clock forward an hour ended a `--return-after 30m` wait within three minutes.
