# gens: generations for batch jobs

A catalog of numbered, immutable file generations, kept in a folder. It fixes names such as "the
current generation" when a job starts, records what each step read, and works out what has to be
rerun after a bad input. It doesn't run your programs: your scripts call it to read and write files.

Build it with `stet build`, and put tmp/main on your PATH as `gens`. `gens --help` lists the commands.

| Name | Means |
|-|-|
| `trades@0`, `trades@-1` | the current generation of the group `trades`, and the one before it |
| `trades@+1` | the next generation, which the job will write |
| `trades@all` | every generation that has a relative name, oldest first, each in its latest version |
| `trades#3` | generation 3, in its latest version |
| `trades#3v1` | one file that never changes. A rerun makes `trades#3v2` |

## A night
```sh
gens bank init
gens bank define trades 5    # keeps five generations
gens bank define rates 5
gens bank define sorted 1
gens bank define report 5
printf '30\n10\n' | gens bank put trades -
echo 900 | gens bank put rates -

# Each step reads, writes and then seals. Seal only if the work succeeded.
sort_step() {
  gens bank read $1 $2 trades@0 > in && sort -n in > out &&
    gens bank write $1 $2 sorted@+1 out && gens bank seal $1 $2
}
price_step() {
  rate=$(gens bank read $1 $2 rates@0) && gens bank read $1 $2 sorted@+1 > in &&
    awk "{ print \$1 * $rate }" in > out &&
    gens bank write $1 $2 report@+1 out && gens bank seal $1 $2
}

gens bank start mon trades@0 rates@0 sorted@+1 report@+1
sort_step mon sort
price_step mon price
gens bank finish mon
echo 20 | gens bank put sorted -    # a newer generation rolls sorted#1 off
```
Have a step write every one of its outputs each time, even one that is empty, such as a file of
rejects. Its rerun has to use the same files, so it can't add one that the first run left out.

If a job fails, `gens bank restart JOB`, or the same `start` again, prints the same names and the
steps that are already sealed. Run the others again from their beginning. The restart discards what
they wrote, but a step's record has all that it read in any try. So a bad file taints the step even
if only a failed try read it, and a rerun of the step has to read that file too.

Make sure that the first try has stopped, since the catalog can't tell two tries apart. If they
overlap, no read is lost, but:
- The first try can seal a step without the outputs that it wrote before the restart.
- The last write of each output wins, so a step can be sealed with some outputs from each try.
- Either try can seal a step, or finish the job, while the other is still at work. The other's reads
  and writes are then refused, though its `seal` of a sealed step succeeds.
- Whatever a step does outside the catalog, such as sending a payment, is done twice.

## A bad input
```sh
gens bank mark-bad 'rates#1'
```
```text
bad rates#1v1
tainted report#1v1
supply rates#1 writes rates#1v2
recreate mon/sort reads trades#1v1 writes sorted#1v2
rerun mon/price reads rates#1v2 sorted#1v2 writes report#1v2
```
The plan can wait while the nights go on. A stored file stays for as long as a `rerun` or `recreate`
line reads it, and if that keeps it past its limit, `list` says `held for the plan`.

`plan` prints that plan again, and `rerun` starts a job that carries it out. Each step there has the
name that the plan gives it, and its relative names mean the same generations as the first time.
```sh
gens bank rerun fix
echo 9 | gens bank write fix 'rates#1' 'rates#1' -
gens bank seal fix 'rates#1'
sort_step fix mon/sort
price_step fix mon/price
gens bank finish fix
gens bank get report@0    # 90 and 270
```
`mark-bad` marks every version of the generation that you name, since a recreated file has the same
faults as the first. To mark just one, name it, as in `sorted#1v2`. It then warns of any other that
still counts as sound.

`start`, `get` and `read` still accept a bad or tainted file, and exit with 0. But they warn on
standard error, as in `gens: warning: report@0 is report#1v1, which is tainted`. Each such file of
`@all` gets its own, as in `gens: warning: report@all includes report#1v1, which is tainted`.

Had trades#1 rolled off before the mark, the plan would say `blocked mon/price missing trades#1v1`.
Then `rerun --partial` does just the steps that can run, or you can restore the file from an archive.
Do that soon, since a blocked step holds no files, not even a correction.

## A blocked plan
Say that `feed` and `bal` keep one generation each, and that on each of three nights a job has made
the next balance from the last one and a feed. Then feed#3 is marked bad, and the third job's step
is blocked, since the balance that it read has rolled off. `missing` says what to fetch.
```sh
gens bank missing              # bal#3v1
gens bank missing --sources    # bal#1v1, feed#1v1 and feed#2v1, each on its own line
gens bank missing | while read -r file; do gens bank restore "$file" "archive/$file"; done
gens bank plan
```
```text
supply feed#3 writes feed#3v2
rerun n3/s reads feed#3v2 bal#3v1 writes bal#4v2
```
`missing` prints the nearest files that would unblock the plan. If your archive keeps only what came
from outside, restore what `missing --sources` prints, and the plan recreates the rest.

`restore NAME FILE` accepts only the bytes that were sealed, and FILE may be `-`. It makes no new
version, and a bad or tainted file stays so, with a warning. Restoring a file that is still stored
repairs a copy that `verify` calls damaged. If a folder has taken the copy's place, empty it first.

A restored file stays whatever its group's limit, even if a rerun replaces it, and `list` says
`restored`. It gains no relative name, so get or pin it by number. When you're done with it, run
`gens bank release 'bal#3'`, which covers every version unless you name one. The file then stays or
rolls off by the usual rules, and can be restored again.

**A file that rolled off before this program had `restore` can't be restored,** since its checksum
wasn't kept. `missing` still lists it. If it came from outside and you have it, mark it bad as well.
The plan then asks you to supply it, and reruns all that was made from it. The files that an old
catalog still stores can be restored later. Once this version has changed a catalog, earlier ones
refuse to open it.

## A month's end
```sh
gens bank start month trades@all report@+1
gens bank read month total trades@all > in
```
`get` and `read` print the files of `@all` one after another, with nothing between them, and `read`
records each one. The job's status has a line for each, as in `pin trades@all trades#1v1`. A restart
or a rerun gets the same generations, whatever has been added since.

A file that is past the group's limit is left out, even if it's restored or held, so set the limit
to cover the month. A group with no generation has no `@all`. `write`, `lineage`, `mark-bad`,
`restore` and `release` treat the name as a wrong command line.

`@all` also leaves out a generation that another job has reserved and not yet sealed. `get`, `start`
and `restart` still exit with 0, but warn of each, lowest number first, after any warning of taint:
```text
gens: warning: day@all leaves out day#2, which tue has still to seal
```
A job's pins never change, so to include that day, wait for its seal and start a new job.

## The catalog's folder
A command opens the folder once, and keeps to it until it ends. So you can go over to a standby
catalog at any time, by switching any link in the path or by renaming the folder. A command that is
under way finishes on the old catalog, or fails with exit code 4. A job's next command goes to the
new one.

| In | gens names its own files with | They hold |
|-|-|-|
| files/ | exactly 64 of `0`-`9` and `a`-`f` | the stored bytes, under their SHA-256 |
| incoming/ | exactly 32 of `0`-`9` and `a`-`f` | bytes that are still arriving |

A change removes each entry of that form that it doesn't need, whoever made it, and warns of any
that it can't. It leaves every other entry alone, so you can `put` a feed from either folder. But
`init` refuses a folder that has anything in either.

`verify` prints a line such as `damaged g#2v1` for each stored file that is lost, damaged or
unreadable, and then exits with 4. If the file is there but can't be opened or read, standard error
also says why, as in `gens: can't read g#2v1: bank/files/0263…813f: it's a folder`.

**Exit codes:** 1 if the catalog refuses the command, 2 for a wrong command line, 3 if `plan` or
`rerun` finds a blocked step, and 4 if the catalog or a file can't be read or written.

## How sure it is
**Proved of the catalog's records,** for any command that doesn't panic. Here "stored" means that
the catalog counts a file as stored. Keeping its bytes on the disk and printing them are only
tested, apart from what is proved of the store below.
- *Names.* A new job's names are pinned to the stored files that they mean then, with `@-1` the
  second newest within the limit. Its `@+1` is a generation that doesn't exist, and that no other
  unfinished job has pinned. No command changes a job's pins.
- *`@all`.* It means the latest version of each generation within the group's limit, once each and
  oldest first, and no other file. Looking it up fails only if there is none.
- *Reads.* An open step can read any of its names whose files are all sealed. Those are stored, and
  each is recorded. In an ordinary job they're the pinned files. In a rerun they're among the step's
  planned inputs, and a name that the step's first job pinned means the same generations as it did
  then, in the same order.
- *Rolling off.* A file that an unfinished job has pinned is stored from when it's sealed until that
  job ends, even if it's already past its limit. A generation leaves its group only when the group
  has its limit of newer ones. The latest version of each that remains is stored, and nothing else
  is, unless it's restored, a job holds it or the plan reads it.
- *A waiting plan.* Rolling off never blocks a step that the plan could run, even after `release`.
  That doesn't cover a step that isn't in the plan yet. So a correction can roll off before an
  unfinished job seals the step that needs it, and that step is then blocked.
- *The record.* A seal stores what its step wrote since its job last started or restarted, and
  records one run with just those outputs. In an ordinary job, its inputs are exactly what the step
  read in any try. Their order is only tested. A stored file's contents never change, and one that
  has rolled off returns only by `restore`. No run or bad mark is changed or lost, and a refused
  command changes nothing.
- *Restoring.* The size and checksum that a file was sealed with are never changed or lost, and
  `restore` accepts just what matches them. It changes no version, step, mark or relative name. The
  file is then stored until `release` names it or its generation.
- *Taint.* `mark-bad` marks the version that you name, or else every version of the generation. The
  tainted files are exactly the bad ones and those that the recorded reads derive from them. Marking
  any one of the files that a step read by `@all` taints all that it sealed.
- *Plans.* A plan lists every sealed step whose latest run read or made a tainted file, to be run or
  as blocked. A planned step reads the generations that it first read. Each is stored and untainted,
  or is written earlier in the plan. The step writes the next version of each of its outputs. A
  sound step runs only to make something that another planned step lacks.
- *Blocked steps.* Only a tainted step is blocked. The file that its line names is sound, has rolled
  off, and can't be recreated, since it was put or its step read nothing. The blocked step needs it,
  either as an input or to remake an input that is gone or tainted.
- *Missing files.* `missing` finds each input of a blocked step that has rolled off, and whose own
  step is sound but can't recreate it. `--sources` finds each file that a `blocked` line could name.
  Neither finds any other. Once all of either list has been restored, in any order and with no other
  command between, no step is blocked.
- *Reruns.* A rerun job has just the plan's steps, and each file that it pins is stored or is
  written by one of them. A step is sealed only when it has read and written all that its plan
  lists, and the job finishes only when all its steps are sealed. One runs at a time.

**Proved of the store:** a change succeeds only after a catalog has been saved to the disk. That the
saved catalog has the change, and loads again, is only tested. The folder files/ is cleared of spare
files only after the catalog is safely on the disk, and never of a stored file or an open step's
output. Clearing up, there or in incoming/, removes only names of the forms above. Those proofs
don't cover the lock, what the disk does, keeping to one folder, or sparing a file that is still
arriving. No error in opening or reading a stored file stops `verify`. That it then names the right
files is only tested.

**Checked on every call:**
- A seal makes only new generations, or the next version of all its step's own, from what earlier
  steps made. No two steps of a rerun have the same label. The proofs rely on these checks, which
  would stop the command before it saved.
- A file matches its checksum before `get` or `read` prints it. `start`, `seal` and `plan` don't
  look at a file's bytes, so use `verify` to find damage sooner.
- A catalog matches its checksum when it's loaded. It's also tested against the claims about its
  state, apart from the one that it stores no spare file.

**Only tested:**
- That no command panics, that a valid `start`, `rerun`, `write`, `seal` or `finish` is accepted,
  and that following a plan clears the taint. Random histories are compared with a slow model, and
  after a run of random commands, right or wrong, every job has to be completed.
- The other refusals, such as of two jobs that would update one group.
- The command line, and all that is printed. That includes printing the files of `@all` whole and in
  order, the order of a plan's lines, and which files get a warning, such as those that `@all`
  leaves out.
- The rest of what happens on disk, such as working out a checksum and repairing a copy. A
  simulation kills commands, cuts the power and fails the disk at each file operation, and runs
  pairs of commands at once. It also switches a link to the catalog, and renames its folder, before
  each file operation. Scripts run the built program, and a catalog that the first version saved has
  to load.

Files are streamed, so memory doesn't limit their size. But a command reads the whole catalog, which
keeps all history and every file's checksum, and a change rewrites it. After a year of 50 jobs a
night, that was about 16 MB. A look at it took about 0.06 s, and a change about 0.1 s. Each `read`,
`write` and `seal` is a change, so at that size allow ten minutes for each thousand steps of a
rerun. While any step is tainted, a command that may roll files off also works out the plan, which
adds about 0.03 s. So does `list`, if any file is restored. Printing 25,000 small files by `@all`
took about 0.2 s.
