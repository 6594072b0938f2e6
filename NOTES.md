# Notes

## Open questions about the spec
None.

## Rules that must always hold
1. A restarted job sees the same generations that it saw the first time.
2. No generation rolls off while an unfinished job needs it. A file past its limit is stored only
   while an unfinished job or the plan needs it, or it's restored.
3. A sealed file never changes, and the catalog knows exactly which files its step read, however its
   job was restarted.
4. A rerun plan includes every tainted step, or names the missing file that makes rerunning it
   impossible.
5. A plan can be followed from top to bottom: no step needs a file that is tainted, gone or not yet
   made.
6. A crash leaves a command done or not done, and never half done.
7. Rolling off never blocks a step that the plan could run.
8. A file's name means the bytes that were sealed, however often it rolls off and comes back. Only
   `restore` brings one back.
9. A restored file stays until it's released, and releasing it takes nothing from an unfinished job
   or the plan.
10. Restoring all that either form of `missing` prints, with no other change meanwhile, leaves no
    step blocked.
11. `@all` gives each of its generations once, whole and oldest first.
12. Marking any one of those files bad taints a step that read them by `@all`.
13. A command never changes one catalog by another's records, when a link is switched.
14. No command removes a file whose name gens couldn't have given it.
15. `verify` names every stored file that is lost, damaged or unreadable.

## Other rules
- A name of a group, a job or a step has ASCII letters, digits, `.`, `_`, `-` and `$`. Case matters.
- A job lists all its names at `start`. `@+2` needs `@+1`. A job's name is never used again.
- A number that a job reserved and never sealed is skipped. The highest sealed number is current.
- Two unfinished jobs may add to one group, and each gets its own number. But a job that both reads
  and adds to a group can't start while another job has still to seal a generation there. A `put`,
  or a job that only adds, isn't refused. It takes a higher number, so the earlier job's update
  never becomes current.
- Other jobs see a step's outputs as soon as it's sealed, and they stay if its job is abandoned.
- A restart closes open steps and discards their writes, so straight after it `finish` is accepted
  and `seal` is refused. In an ordinary job, a step that reads or writes again gets its earlier
  reads back, each file once, in the order first read. In a rerun, it has to read them all again.
- `finish` is refused while a step is open. An ordinary job needn't write every name that it listed.
- A generation that is past its limit, and restored or held by a job or the plan, has no relative
  name, and isn't in `@all`. It can be got or pinned by number. A higher limit doesn't bring it back.
- What the plan holds is decided after each command's change, before anything rolls off. A file goes
  in the command after which nothing keeps it, even if that is `mark-bad` or `restore`. So restoring
  a file that the plan was to recreate lets go of the sources that were held just for that.
- A generation that is sealed late takes any free place in its group, even if a newer one has
  already rolled off.
- A version that a rerun has replaced rolls off at once, unless a job holds it or it's restored.
- A bad mark can't be taken back. Supply the same bytes again and rerun.
- A version that is sealed after a mark counts as the correction, even if its rerun began before
  the mark. `mark-bad` warns of such a rerun.
- A plan trusts the catalog about what is stored. Only `verify` finds a file that the disk has lost.
- `verify` tries a file that fails once more, and names it only if that fails too.
- A plan covers sealed steps. It lists an unfinished job that has pinned a tainted file as
  `unfinished`, and that job's steps join the plan when they're sealed.
- A line of a plan, or a rerun's `todo` line, names a file once, however many names or versions led
  to it.
- A plan uses only the latest version of a generation. If that has rolled off, a step can be blocked
  although the sound version that it first read is restored, or held by some job.
- A step that read nothing can't recreate its output. Once that has rolled off it counts as missing,
  like a file that was `put`.
- A blocked step names one missing file, though it may lack others too. `missing` has them all, even
  one that rolled off too early to be restored.
- Restoring a file that is still stored counts as restoring it, so it too stays until it's released.
  If a crash stops that `restore`, a damaged copy may already have been repaired.
- One `release` ends a file's stay, however often it was restored. A file that only a blocked step
  needs then rolls off.
- A blocked step can't be written off. While there is one, `plan` exits with 3, and every `rerun`
  needs `--partial`.
- One rerun job runs at a time. Each of its steps has to read and write all that the plan lists, and
  can use no other file, even one that its first job had pinned.
- In a rerun, a name that the step's first job pinned means the planned version, even `trades#3v1`.
- In a rerun, `@all` means the generations that the step's first job pinned for it. It's refused if
  the step read only some of them, by other names.
- The warnings of what `@all` leaves out go by the jobs as they are now. So a `restart` gives none
  for a generation that has been sealed since the job started, though its `@all` still lacks it. If
  a job has several `@all`s, the warnings come a group at a time, in the order of its names.
- If one of the files of `@all` is lost or damaged, none of them is printed.
- A rerun makes a new version of each of the step's outputs, even current ones. Steps that read a
  sound older version aren't rerun, so mark every output that is wrong.
- A recreated file is taken to be the same as the first. The bytes aren't compared.
- `catalog`, `files` and `incoming` may each be a link to another place in the catalog's folder, but
  not to one outside it. A stored file may not be a link.
- A FILE to store is looked up by its own path, even if that goes through a link to the catalog.
- No room is set aside for the catalog. If the disk has none for a second copy of it, even `finish`
  and `limit` fail, until someone frees space elsewhere.
- A command that finds the disk full removes whatever failed commands have left, so try it again.
- While a command is printing more than 40 files by `@all`, whatever rolls off keeps its space on the
  disk, until the first change after that command ends.
- A spare entry that has one of gens's own names goes even if it's a link or an empty folder. A
  change warns of each that it can't remove, such as a folder that isn't empty, and removes the
  rest.
- A `read` is recorded even if printing the file then fails.
- Repeating `start`, `rerun`, `seal`, `finish`, `abandon`, `restore` or `release` after a lost answer
  is safe. Repeating `put` adds another generation, so look at `list` first.
- `get` reads outside any job, so nothing made from it is traced.
