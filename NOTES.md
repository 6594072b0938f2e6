# Notes

## Rules that must always hold
1. A restarted job sees the same generations that it saw the first time.
2. No generation rolls off while an unfinished job needs it, and rolling off never blocks a step
   that the plan could run, even after a `release`.
3. A restored file stays until it's released. Any other file past its limit is stored only while an
   unfinished job or the plan needs it.
4. A sealed file never changes: its name means the same bytes, however often it rolls off and comes
   back. Only `restore` brings one back.
5. The catalog knows exactly which files a sealed step read, however its job was restarted. Marking
   any one of them bad taints the step, even if it read them by `@all`.
6. `@all` gives each of its generations once, whole and oldest first.
7. A rerun plan includes every tainted step, or names the missing file that makes rerunning it
   impossible.
8. A plan can be followed from top to bottom: no step needs a file that is tainted, gone or not yet
   made.
9. Restoring all that either form of `missing` prints, with no other change meanwhile, leaves no
   step blocked.
10. A crash leaves a command done or not done, and never half done.
11. A command never changes one catalog by another's records, when a link is switched.
12. No command removes a file whose name gens couldn't have given it.
13. `verify` names every stored file that is lost, damaged or unreadable.

## Other rules

### Names and generations
- A name of a group, a job or a step has ASCII letters, digits, `.`, `_`, `-` and `$`. Case matters.
- The highest sealed number is current, and one that a job reserved and never sealed is skipped. A
  generation that is sealed late takes any free place in its group, even if a newer one has already
  rolled off.
- A generation that is past its limit has no relative name, whatever keeps it stored, and a higher
  limit doesn't give it one again. It can be got or pinned by number.

### `@all`
- A group with no generation has no `@all`. `write`, `lineage`, `mark-bad`, `restore` and `release`
  treat the name as a wrong command line.
- If one of its files is lost or damaged, none of them is printed.
- Each tainted file gets its own warning, as in `report@all includes report#1v1, which is tainted`.
  After those comes one for each generation that another job has reserved and not yet sealed, lowest
  number first, as in `day@all leaves out day#2, which tue has still to seal`. The exit code stays 0.
- The warnings of what `@all` leaves out go by the jobs as they are now. So a `restart` gives none
  for a generation that has been sealed since the job started, though its `@all` still lacks it. If
  a job has several `@all`s, the warnings come a group at a time, in the order of its names.

### Jobs and steps
- A job lists all its names at `start`. `@+2` needs `@+1`. A job's name is never used again.
- Two unfinished jobs may add to one group, and each gets its own number. But a job that both reads
  and adds to a group can't start while another job has still to seal a generation there. A `put`,
  or a job that only adds, isn't refused. It takes a higher number, so the earlier job's update
  never becomes current.
- A `read` is recorded once its files are opened, even if they then prove damaged or can't be
  printed. So a read of a file that is lost or can't be opened isn't recorded, unless that file
  comes after the first 40 of an `@all`.
- Only a sealed step's reads are traced. A step that was never sealed leaves no trace of its reads
  once its job ends, and `get` leaves none at all.
- Other jobs see a step's outputs as soon as it's sealed, and they stay if its job is abandoned.
- `finish` is refused while a step is open. An ordinary job needn't write every name that it listed.
- A restart closes open steps and discards their writes, so straight after it `finish` is accepted
  and `seal` is refused. In a rerun, each has to read all its inputs again. In an ordinary job, a
  step that reads or writes again gets its earlier reads back, each file once, in the order first
  read. So a file that only a failed try read can taint the step, and its rerun has to read that too.
- If two tries of a job overlap, no read is lost, but:
  - The first try can seal a step without the outputs that it wrote before the restart.
  - The last write of each output wins, so a step can be sealed with some outputs from each try.
  - Either try can seal a step, or finish the job, while the other is still at work. The other's
    reads and writes are then refused, though its `seal` of a sealed step succeeds.
  - Whatever a step does outside the catalog, such as sending a payment, is done twice.
- Repeating `start`, `rerun`, `seal`, `finish`, `abandon`, `restore` or `release` after a lost answer
  is safe.

### Marks and plans
- `mark-bad` can mark just one version, as in `sorted#1v2`. It then warns of any other that still
  counts as sound.
- Bad bytes count as sound if they come again, by `put` or as the correction. So after a mistaken
  mark, supply the same bytes and rerun.
- A version that is sealed after a mark counts as the correction, even if its rerun began before
  the mark. `mark-bad` warns of such a rerun.
- A plan covers sealed steps. It lists an unfinished job that has pinned a tainted file as
  `unfinished`, and that job's steps join the plan when they're sealed.
- A line of a plan, or a rerun's `todo` line, names a file once, however many names or versions led
  to it.
- A plan uses only the latest version of a generation. If that has rolled off, a step can be blocked
  although the sound version that it first read is restored, or held by some job.
- A step that read nothing can't recreate its output. Once that has rolled off it counts as missing,
  like a file that was `put`.
- A blocked step names one missing file, though it may lack others too. It can't be written off, so
  while there is one, every `rerun` needs `--partial`.

### Reruns
- A step of a rerun can use only the files that its plan lists, and no other that its first job had
  pinned.
- A name that the step's first job pinned means the planned versions of the same generations, even
  `trades#3v1`. `@all` is refused if the step read only some of them, by other names.
- A step has to write a new version of all its outputs, so a `supply` step has to write even a sound
  one that has rolled off. Steps that read a sound older version aren't rerun, so mark every output
  that is wrong.
- A recreated file is taken to be the same as the first. The bytes aren't compared.

### Rolling off and restoring
- A file goes in the command after which nothing keeps it, even if that is `mark-bad` or `restore`,
  and so does a version that a rerun has replaced. What the plan holds is decided after the
  command's change. So restoring a file that the plan was to recreate lets go of the sources that
  were held just for that.
- `restore` makes no new version, and a bad or tainted file stays so, with a warning. `list` then
  says `restored`, and the file stays even if a rerun replaces it.
- Restoring a file that is still stored counts as restoring it, so it too stays until it's released.
  If a crash stops that `restore`, a damaged copy may already have been repaired. If a folder has
  taken the copy's place, empty it first.
- `release` covers every version of a generation, unless you name one. It ends a file's stay,
  however often it was restored. A file that only a blocked step needs then rolls off, and can be
  restored again.
- A file that rolled off before this program had `restore` can't be restored, since its checksum
  wasn't kept, but `missing` still lists it. If it came from outside and you have it, mark it bad as
  well. The plan then asks you to supply it, and reruns all that was made from it.

### The disk
- `init` refuses a folder that has a catalog, or anything in files/ or incoming/.
- An earlier version's catalog still opens, and the files that it still stores can be restored
  later. Once this version has changed it, versions from before `restore` refuse it.
- Stored files take the caller's umask, and not the source's mode.
- `verify` tries a file that fails once more, and names it only if that fails too. If the file is
  there but can't be opened or read, standard error also says why.
- `catalog`, `files` and `incoming` may each be a link to another place in the catalog's folder, but
  not to one outside it. A stored file may not be a link.
- A command that finds the disk full removes whatever failed commands have left, so try it again.
  But no room is set aside for the catalog. If the disk has none for a second copy of it, even
  `finish` and `limit` fail, until someone frees space elsewhere.
- While a command is printing more than 40 files by `@all`, whatever rolls off keeps its space on the
  disk, until the first change after that command ends.
- A spare entry that has one of gens's own names goes even if it's a link or an empty folder. A
  change warns of each that it can't remove, such as a folder that isn't empty, and removes the rest.
