# Notes

## Open questions about the spec
- **May two unfinished jobs add to one group?** For now they may, and each gets its own number. But
  a job that both reads and adds to a group can't start while another job has still to seal a
  generation there, since it would silently leave out that job's update.
- **Can a step that read nothing recreate its output?** For now it can't. Its data came from outside
  the catalog, so its expired output counts as missing, like a file that was `put`.
- **May a new job pin a tainted file?** For now it may, with a warning, so that a recovery that is
  blocked doesn't stop every later night.
- **Can a bad mark be taken back?** For now it can't. Supply the same bytes again and rerun.

## Rules that must always hold
1. A restarted job sees the same generations that it saw the first time.
2. No generation rolls off while an unfinished job needs it. Otherwise a group keeps just its limit.
3. A sealed file never changes, and the catalog knows exactly which files its step read.
4. A rerun plan includes every tainted step, or names the missing file that makes rerunning it
   impossible.
5. A plan can be followed from top to bottom: no step needs a file that is tainted, gone or not yet
   made.
6. A crash leaves a command done or not done, and never half done.
