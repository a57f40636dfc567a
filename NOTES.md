# Notes

## Open questions
SPEC.md is a brief, so these were decided here. The owner may want them otherwise.
- **Which scheduler?** None is named. The operator supplies one program that speaks to theirs.
- **What counts toward the cap?** Suspects and partners alike, from just before the drain until the
  node is seen back in service. A node that's held for repair is no longer withdrawn for testing,
  so it doesn't count, and nothing limits how many are held.
- **Reboot or repair?** A first conviction gets a reboot and another test. A second gets a hold.
- **What if the partner fails with another node too?** Nobody is convicted. After three such tries
  the suspect returns to service, since the test itself may be what's broken.

## Rules that must always hold
1. No more nodes are withdrawn for testing than the cap, even across a crash.
2. A test or a reboot never starts on a node that still has a job.
3. A failed pair test convicts a node only if its partner then passes with another.
4. A convicted node isn't put back in service until it has passed a test.
5. A user whose jobs fail everywhere doesn't get nodes withdrawn.
6. No node is forgotten: each one that's withdrawn goes back, or is listed as held with its evidence.
7. A node that someone else took out of service is never tested, rebooted or put back.
