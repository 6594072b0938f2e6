# Notes

## Rules that must always hold
1. A restarted job sees the same generations that it saw the first time.
2. No generation rolls off while an unfinished job needs it, and rolling off never blocks a step
   that the plan could run, even after a `release`.
3. A restored file stays until it's released. Any other file past its limit is stored only while an
   unfinished job or the plan needs it.
4. A sealed file never changes: its name means the same bytes, however often it rolls off and comes
   back. Only `restore` brings one back.
5. The catalog knows exactly which files a sealed step read, however its job was restarted. Marking
   any one of them bad taints the step, even if it read them by `@all`.
6. `@all` gives each of its generations once, whole and oldest first.
7. A rerun plan includes every tainted step, or names the missing file that makes rerunning it
   impossible.
8. A plan can be followed from top to bottom: no step needs a file that is tainted, gone or not yet
   made.
9. Restoring all that either form of `missing` prints, with no other change meanwhile, leaves no
   step blocked.
10. A crash leaves a command done or not done, and never half done.
11. A command never changes one catalog by another's records, when a link is switched.
12. No command removes a file whose name gens couldn't have given it.
13. `verify` names every stored file that is lost, damaged or unreadable.

## Other rules

### Names and generations
- A name of a group, a job or a step has ASCII letters, digits, `.`, `_`, `-` and `$`. Case matters.
- The highest sealed number is current, and one that a job reserved and never sealed is skipped. A
  generation that is sealed late takes any free place in its group, even if a newer one has already
  rolled off.
- A generation that is past its limit has no relative name, whatever keeps it stored, and a higher
  limit doesn't give it one again. It can be got or pinned by number.
- The warnings of what `@all` leaves out go by the jobs as they are now. So a `restart` gives none
  for a generation that has been sealed since the job started, though its `@all` still lacks it. If
  a job has several `@all`s, the warnings come a group at a time, in the order of its names.

### Jobs and steps
- A job lists all its names at `start`. `@+2` needs `@+1`. A job's name is never used again.
- Two unfinished jobs may add to one group, and each gets its own number. But a job that both reads
  and adds to a group can't start while another job has still to seal a generation there. A `put`,
  or a job that only adds, isn't refused. It takes a higher number, so the earlier job's update
  never becomes current.
- A `read` is recorded once its files are opened, even if they then prove damaged or can't be
  printed. So a read of a file that is lost or can't be opened isn't recorded, unless that file
  comes after the first 40 of an `@all`.
- If one of the files of `@all` is lost or damaged, none of them is printed.
- Only a sealed step's reads are traced. A step that was never sealed leaves no trace of its reads
  once its job ends, and `get` leaves none at all.
- Other jobs see a step's outputs as soon as it's sealed, and they stay if its job is abandoned.
- `finish` is refused while a step is open. An ordinary job needn't write every name that it listed.
- A restart closes open steps, so straight after it `finish` is accepted and `seal` is refused. In
  an ordinary job, a step that reads or writes again gets its earlier reads back, each file once, in
  the order first read. In a rerun, it has to read them all again.
- Repeating `start`, `rerun`, `seal`, `finish`, `abandon`, `restore` or `release` after a lost answer
  is safe. Repeating `put` adds another generation, so look at `list` first.

### Marks and plans
- A bad mark can't be taken back. It's on a version and not on its bytes, which count as sound if
  they come again, by `put` or as the correction. So after a mistaken mark, supply them and rerun.
- A version that is sealed after a mark counts as the correction, even if its rerun began before
  the mark. `mark-bad` warns of such a rerun.
- A plan covers sealed steps. It lists an unfinished job that has pinned a tainted file as
  `unfinished`, and that job's steps join the plan when they're sealed.
- A line of a plan, or a rerun's `todo` line, names a file once, however many names or versions led
  to it.
- A plan uses only the latest version of a generation. If that has rolled off, a step can be blocked
  although the sound version that it first read is restored, or held by some job.
- A step that read nothing can't recreate its output. Once that has rolled off it counts as missing,
  like a file that was `put`.
- A blocked step names one missing file, though it may lack others too. It can't be written off, so
  while there is one, every `rerun` needs `--partial`.

### Reruns
- A step of a rerun can use only the files that its plan lists, and no other that its first job had
  pinned.
- A name that the step's first job pinned means the planned versions of the same generations, even
  `trades#3v1`. `@all` is refused if the step read only some of them, by other names.
- A step has to write a new version of all its outputs, so a `supply` step has to write even a sound
  one that has rolled off. Steps that read a sound older version aren't rerun, so mark every output
  that is wrong.
- A recreated file is taken to be the same as the first. The bytes aren't compared.

### Rolling off and restoring
- A file goes in the command after which nothing keeps it, even if that is `mark-bad` or `restore`,
  and so does a version that a rerun has replaced. What the plan holds is decided after the
  command's change. So restoring a file that the plan was to recreate lets go of the sources that
  were held just for that.
- Restoring a file that is still stored counts as restoring it, so it too stays until it's released.
  If a crash stops that `restore`, a damaged copy may already have been repaired.
- One `release` ends a file's stay, however often it was restored. A file that only a blocked step
  needs then rolls off.

### The disk
- Stored files take the caller's umask, and not the source's mode.
- `verify` tries a file that fails once more, and names it only if that fails too.
- `catalog`, `files` and `incoming` may each be a link to another place in the catalog's folder, but
  not to one outside it. A stored file may not be a link.
- A command that finds the disk full removes whatever failed commands have left, so try it again.
  But no room is set aside for the catalog. If the disk has none for a second copy of it, even
  `finish` and `limit` fail, until someone frees space elsewhere.
- While a command is printing more than 40 files by `@all`, whatever rolls off keeps its space on the
  disk, until the first change after that command ends.
- A spare entry that has one of gens's own names goes even if it's a link or an empty folder. One
  that can't be removed, such as a folder that isn't empty, doesn't keep the rest from going.
