# Reviews

## 2027-01-07, at 39e5028
I ran the built program against a scripted cluster: outages at several steps of a case, failing and
slow commands, stops, suspensions, `kill -9` while nodes were being put back, `nohup`, a second watch,
cut-off and linked records, extreme options, a low open-file limit, and 200,000 jobs of up to 4,096
nodes on 10,000 (`rank` took 3 s). The cap and the rule against testing a busy node weren't
attacked beyond that, since they're proved.

Both bugs use five idle nodes. `p1` to `p4` have three completed jobs each, and `a` has eight failed
jobs from eight users. The watch has `--cap 3 --interval 50ms`.

### Bugs
**1. A test that's cut short by a stop counts as a pass if it exits with 0.**
- Input: `a` fails every test that runs to its end, so it's convicted and rebooted. Its next test
  cleans up on SIGTERM and exits with 0: `trap 'kill $!; wait; exit 0' TERM; sleep 5 & wait`. Send
  SIGTERM to that test, and 50 ms later to the watch. Start another watch.
- Right: the test is run again, and `a` ends up held. README.md says that "a test that's cut short
  because the watch is stopping is no evidence", and allows for the signal reaching the test first.
  By rule 4, a convicted node doesn't go back until it has passed.
- Seen: "test of a with p1 passed after 0s", and the next watch resumed the broken node with no test.
  Doing the same to a bad partner's check got a good suspect convicted and rebooted. With both
  signals sent by one `kill`, it didn't happen in 40 tries.

**2. A partner that fails twice and goes down is put back with no case, as "not a suspect".**
- Input: add `--reboot-timeout 400ms --return-after 300ms`. `a` is good, and `p1` fails every test.
  From its check with `p2`, list `p1` as unavailable until it's held, and then as drained.
- Right: NOTES.md says that "a partner that fails with its suspect and with another node gets a case
  of its own". Without the outage, `p1` gets one, and is convicted and held.
- Seen: the watch resumed `p1` and never opened a case, even after a restart with `--cap 9`.
  `evidence p1` says "not a suspect", and shows neither failed test.

### For the owner to decide
Each of these was seen, and most are in README.md or NOTES.md. The first two go against the ticket's
words.

Outages:
- **An outage alone can wipe strikes.** A node passed, got a strike and was resumed by the watch. The
  power was cut before the next listing, so it was held. It came back as up, and lost the strike with
  no operator involved. The ticket says that none is wiped when the watch puts a node back.
- **A second outage doesn't restart the wait if `nodes` fails or lists nothing during it.** With
  `--return-after 3s`, a node was drained for 0.3 s, left out of empty listings for 3 s, and then
  resumed at the first listing that showed it. The scheduler may well share the power cut.
- **Putting a suspect back untested can hide the bad node.** Good `a` and bad `b` shared all their
  failures. `a` was held for an outage and put back, and kept the blame, so `b` was never tested,
  though `rank` still gave it 160 points.
- A suspect that failed its test and went down is put back, if it's held before its partner's check.
- A convicted node that's held for an outage waits for the operator, but `status` doesn't say why.
  A node whose reboot the power cut made fail waits too.
- Once the watch has tried one `resume`, even in vain, the operator's own `resume` wipes no strikes,
  and the log credits the watch.
- A reboot for a strike doesn't use up the window's reboot if an outage holds the node before its
  next test. It was rebooted again when it was convicted.
- Jobs that a power cut killed accuse their nodes once those are back. Four good users' jobs on one
  node got it a case and a strike.
- With 1,024 open files, 400 slow resumes at once kept `jobs` and `nodes` from starting until they
  ended. All the nodes went back.

Tests and reboots:
- A reboot that exits with 1 on the signal that stops the watch 100 ms later gets its node held.
- A good node is convicted and rebooted after one exit code 255, as from ssh, or if its test prints
  a lot while the watch is suspended past `--test-timeout`.
- A node that's resumed just after a listing is still tested, unless `test` checks for that.

Jobs:
- One good user's eight broken jobs on the same 64 nodes got all 64 withdrawn, one after another.
- One user's 30 failures over three bad nodes accused none. And a widespread run gave a node 195
  points once its first jobs had left the window.
- A good node that shares all of a bad one's jobs can be the one that's held for strikes.
- An unlisted login node in every failed job hides the bad node, with one warning. Failed jobs that
  are listed over an hour late are missed until a restart, with none.
