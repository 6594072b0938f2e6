# gens: generations for batch jobs

Overnight jobs refer to their files as "the current trades" or "the next report". gens keeps those
files in a folder, called a *catalog*, and fixes what such names mean when a job starts, so that a
restarted job sees the same files. It also records what each file was made from. When an input turns
out to be bad, gens tells you what has to be rerun, and in which order.

It doesn't run your programs. Your scripts call it to read and write their files.

Build it with `stet build`, and put tmp/main on your PATH as `gens`. Every command begins with the
catalog's folder, and `gens --help` lists them all. [NOTES.md](NOTES.md) has the rarer cases.

## The words that gens uses
- A **group** is a series of files, such as each day's trades. Each is a numbered **generation**.
- A group has a **limit** on how many generations it keeps. An older one **rolls off**, which means
  that its bytes are deleted, though the catalog remembers it.
- A **job** is one run of a batch, such as Monday night's. When it starts, it **pins** the names
  that it will use. Each then means the same file, which can't roll off, until the job ends.
- A **step** is a part of a job that reads some files and writes others. When its work is done, you
  **seal** it, which publishes its outputs and records what they were made from.
- A sealed file never changes. If its step is rerun, that makes a new **version** of the generation.
- A file is **tainted** if you have marked it bad, or if it was made from a tainted file. Otherwise
  it's **sound**. A step is tainted if its latest run read or made a tainted file.

| Name | Means |
|-|-|
| `trades@0`, `trades@-1` | the current generation of the group `trades`, and the one before it |
| `trades@+1` | the next generation, which the job will write |
| `trades@all` | every generation within the group's limit, oldest first, each in its latest version |
| `trades#3` | generation 3, in its latest version |
| `trades#3v1` | the first version of generation 3 |

## A night
You can paste these examples into one shell, in order, in an empty folder. What each prints is shown
below it.

First make a catalog in the folder `bank`, and define four groups with their limits. Then use `put`
to add the files that come from outside. A `-` in place of a file means standard input.
```sh
gens bank init
gens bank define trades 5
gens bank define rates 5
gens bank define sorted 1
gens bank define report 5
printf '30\n10\n' | gens bank put trades -
echo 900 | gens bank put rates -
```
```text
trades#1v1
rates#1v1
```
Monday's job has two steps. One sorts the trades, and the other prices them. Each reads, writes, and
seals only if its work succeeded. They take the job's and the step's names as arguments, so that a
rerun can use them too.
```sh
sort_step() {
  gens bank read $1 $2 trades@0 > in && sort -n in > out &&
    gens bank write $1 $2 sorted@+1 out && gens bank seal $1 $2
}
price_step() {
  rate=$(gens bank read $1 $2 rates@0) && gens bank read $1 $2 sorted@+1 > in &&
    awk "{ print \$1 * $rate }" in > out &&
    gens bank write $1 $2 report@+1 out && gens bank seal $1 $2
}

gens bank start mon trades@0 rates@0 sorted@+1 report@+1
sort_step mon sort
price_step mon price
gens bank finish mon
gens bank get report@0
```
```text
mon running
pin trades@0 trades#1v1
pin rates@0 rates#1v1
pin sorted@+1 sorted#1v1
pin report@+1 report#1v1
sorted#1v1
report#1v1
9000
27000
```
Have a step write all of its outputs each time, even an empty file of rejects, because its rerun
can't add one that the first run left out.

If a job fails, first make sure that it has stopped, since gens can't tell two tries apart. Then run
`gens bank restart JOB`, or the same `start` again. That prints the same pins, and the steps that
are already sealed. Run the other steps again from their beginning, or give up with `abandon`.

## A bad input
Say that the rate should have been 9, and that by the time you notice, a newer file has rolled
sorted#1 off. Mark the rate as bad.
```sh
echo 20 | gens bank put sorted -
gens bank mark-bad 'rates#1'
```
```text
sorted#2v1
bad rates#1v1
tainted report#1v1
supply rates#1 writes rates#1v2
recreate mon/sort reads trades#1v1 writes sorted#1v2
rerun mon/price reads rates#1v2 sorted#1v2 writes report#1v2
```
The last three lines are the **plan**, which `gens bank plan` prints again. It asks you to `supply`
a corrected rate, to `recreate` the sorted file by running its sound step again, and to `rerun` the
tainted step. The plan can wait while the nights go on, since a stored file stays for as long as one
of its lines reads it. If that keeps a file past its limit, `list` says `held for the plan`.

Meanwhile `start`, `get` and `read` still accept a tainted file and exit with 0, but they warn on
standard error, as in `gens: warning: report@0 is report#1v1, which is tainted`.

The `rerun` command starts a job that carries out the plan. Each step there has the name that the
plan gives it, and names such as `trades@0` mean the same generations as the first time.
```sh
gens bank rerun fix > /dev/null    # This would print the job's pins, and the steps to do.
echo 9 | gens bank write fix 'rates#1' 'rates#1' -    # The step has the same name as its file.
gens bank seal fix 'rates#1'
sort_step fix mon/sort
price_step fix mon/price
gens bank finish fix
gens bank get report@0
```
```text
rates#1v2
sorted#1v2
report#1v2
90
270
```
Don't repeat `mark-bad 'rates#1'` after the rerun. It marks every version of the generation, so it
would condemn the correction too, and a mark can't be taken back.

## A blocked plan
A step is **blocked** if it needs a file that has rolled off and can't be recreated. In this
catalog, each night's job adds a feed to a balance. Only the newest of each is kept, but the job
also copies each new balance to an archive. After three nights, the last feed turns out to be bad.
```sh
mkdir archive
gens books init
gens books define feed 1
gens books define bal 1
echo 0 | gens books put bal - > /dev/null
for job in n1 n2 n3; do
  echo 10 | gens books put feed -
  gens books start $job feed@0 bal@0 bal@+1
  feed=$(gens books read $job post feed@0)
  bal=$(gens books read $job post bal@0)
  echo $((bal + feed)) | gens books write $job post bal@+1 -
  file=$(gens books seal $job post)
  gens books get "$file" > "archive/$file"
  gens books finish $job
done > /dev/null
gens books mark-bad 'feed#3'
```
```text
bad feed#3v1
tainted bal#4v1
supply feed#3 writes feed#3v2
blocked n3/post missing feed#2v1
```
The third night read bal#3, which has rolled off, and it can't be recreated without feed#2. The
`missing` command prints the nearest files that would unblock the plan, and `restore` takes each
back from your archive. Do that soon, since a blocked step holds no files, not even a correction.
```sh
gens books missing | while read -r file; do gens books restore "$file" "archive/$file"; done
gens books plan
```
```text
bal#3v1
supply feed#3 writes feed#3v2
rerun n3/post reads feed#3v2 bal#3v1 writes bal#4v2
```
You can now rerun as before. `restore` accepts only the bytes that were sealed, and the file then
stays, whatever its group's limit, until you run `gens books release 'bal#3'`.

If your archive has only what came from outside, restore what `missing --sources` prints, and the
plan recreates the rest. With no archive, `rerun JOB --partial` does just the steps that can run.

## A month's end
`get` and `read` print the files of `@all` one after another, with nothing between them, and `read`
records each one. A restart or a rerun gets the same generations, whatever has been added since.
```sh
echo 5 | gens bank put trades - > /dev/null
gens bank start month trades@all report@+1
gens bank read month total trades@all
```
```text
month running
pin trades@all trades#1v1
pin trades@all trades#2v1
pin report@+1 report#2v1
30
10
5
```
`@all` leaves out any generation that is past the group's limit, so set the limit to cover the
month. It also leaves out one that another job has still to seal, and then `get`, `start` and
`restart` warn you. A job's pins never change, so to include that generation, wait for its seal and
start a new job.

## Looking after a catalog
**Check a feed before you put it.** `put` stores whatever arrives, even from a pipe that failed or a
feed that is half written. It may also have added its generation though it exits with 4, so look at
`list` before you try again, or you may add it twice.

**Back up the whole folder, while it's idle.** If you put back only an older `catalog` file, the
next change deletes the newer files.

**Run `verify` to find damage.** It prints a line such as `damaged trades#2v1` for each stored file
that is lost, damaged or unreadable, and then exits with 4. Restoring such a file repairs it.

**You can switch to a standby catalog at any time,** by changing any link in its path or renaming
the folder. A command that is under way finishes on the old catalog, or fails with exit code 4. A
job's next command goes to the new one.

**Don't give your own files the names that gens uses.** It names its files with exactly 64 lowercase
hex digits in the catalog's files/, and exactly 32 in incoming/. A change removes each such entry
that it doesn't need, whoever made it, and leaves every other entry alone.

| Exit code | Means |
|-|-|
| 1 | The catalog refused the command. |
| 2 | The command line is wrong. |
| 3 | `plan` or `rerun` found a blocked step. |
| 4 | The catalog or a file can't be read or written. |

## How sure it is
In short, the main rules about pins, rolling off, taint and plans are proved. What gens prints,
and most of what it does on the disk, is only tested.

### What is proved
These rules are proved of the catalog's records, for any command that doesn't panic (stop on an
internal error). Here "stored" means that the catalog counts a file as stored.
- *Names.* A new job's names are pinned to the stored files that they mean then, with `@-1` the
  second newest within the limit. Its `@+1` is a generation that doesn't exist, and that no other
  unfinished job has pinned. No command changes a job's pins.
- *`@all`.* It means the latest version of each generation within the group's limit, once each and
  oldest first, and no other file. Looking it up fails only if there is none.
- *Reads.* An open step can read any of its names whose files are all sealed. Those are stored, and
  each is recorded. In an ordinary job they're the pinned files. In a rerun they're among the step's
  planned inputs, and a name that the step's first job pinned means the same generations as it did
  then, in the same order.
- *Rolling off.* A file that an unfinished job has pinned is stored from when it's sealed until that
  job ends, even if it's already past its limit. A generation leaves its group only when the group
  has its limit of newer ones. The latest version of each that remains is stored, and nothing else
  is, unless it's restored, a job holds it or the plan reads it.
- *A waiting plan.* Rolling off never blocks a step that the plan could run, even after `release`.
  That doesn't cover a step that isn't in the plan yet. So a correction can roll off before an
  unfinished job seals the step that needs it, and that step is then blocked.
- *The record.* A seal stores what its step wrote since its job last started or restarted, and
  records one run with just those outputs. In an ordinary job, its inputs are exactly what the step
  read in any try. Their order is only tested. A stored file's contents never change, and one that
  has rolled off returns only by `restore`. No run or bad mark is changed or lost, and a refused
  command changes nothing.
- *Restoring.* The size and checksum that a file was sealed with are never changed or lost, and
  `restore` accepts just what matches them. It changes no version, step, mark or relative name. The
  file is then stored until `release` names it or its generation.
- *Taint.* `mark-bad` marks the version that you name, or else every version of the generation. The
  tainted files are exactly the bad ones and those that the recorded reads derive from them. Marking
  any one of the files that a step read by `@all` taints all that it sealed.
- *Plans.* A plan lists every sealed step whose latest run read or made a tainted file, to be run or
  as blocked. A planned step reads the generations that it first read. Each is stored and untainted,
  or is written earlier in the plan. The step writes the next version of each of its outputs. A
  sound step runs only to make something that another planned step lacks.
- *Blocked steps.* Only a tainted step is blocked. The file that its line names is sound, has rolled
  off, and can't be recreated, since it was put or its step read nothing. The blocked step needs it,
  either as an input or to remake an input that is gone or tainted.
- *Missing files.* `missing` finds each input of a blocked step that has rolled off, and whose own
  step is sound but can't recreate it. `--sources` finds each file that a `blocked` line could name.
  Neither finds any other. Once all of either list has been restored, in any order and with no other
  command between, no step is blocked.
- *Reruns.* A rerun job has just the plan's steps, and each file that it pins is stored or is
  written by one of them. A step is sealed only when it has read and written all that its plan
  lists, and the job finishes only when all its steps are sealed. One runs at a time.

A few rules are proved of the disk too. They don't cover the locks, or what the disk itself does.
- A change succeeds only after a catalog has been saved. That the saved catalog has the change, and
  loads again, is only tested.
- Spare files are removed from files/ only after the catalog is safely on the disk, and never
  include a stored file or an open step's output.
- Clearing up, there or in incoming/, removes only names of the forms above. That it spares a file
  that is still arriving is only tested.
- No error in opening or reading a stored file stops `verify`. That it then names the right files is
  only tested.

### What is checked on every call
- A seal makes only new generations, or the next version of all its step's own, from what earlier
  steps made. No two steps of a rerun have the same name. The proofs rely on these checks, which
  would stop the command before it saved.
- A file matches its checksum before `get` or `read` prints it. `start`, `seal` and `plan` don't
  look at a file's bytes, so use `verify` to find damage sooner.
- A catalog matches its checksum when it's loaded. It's also checked against the rules about its
  state, apart from the one that it stores no spare file.

### What is only tested
- No command panics, a valid `start`, `rerun`, `write`, `seal` or `finish` is accepted, and
  following a plan clears the taint. Random histories are compared with a slow model, and after a
  run of random commands, right or wrong, every job has to be completed.
- The other refusals are right, such as that of two jobs that would update one group.
- The command line is understood, and the right things are printed. That includes the files of
  `@all`, whole and in order, the order of a plan's lines, and which files get a warning.
- A file's bytes stay on the disk, checksums are right, and a damaged copy can be repaired. A
  simulation kills commands, cuts the power and fails the disk at each file operation, and runs
  pairs of commands at once.
- A command keeps to one catalog. The simulation switches a link to it, and renames its folder,
  before each file operation.
- A catalog that the first version saved still loads, and the built program runs the examples above.

## Size and speed
Files are streamed, so memory doesn't limit their size. But a command reads the whole catalog, which
keeps all history and every file's checksum, and a change rewrites it. After a year of 50 jobs a
night, that was about 16 MB. A look at it took about 0.06 s, and a change about 0.1 s. Each `read`,
`write` and `seal` is a change, so at that size allow ten minutes for each thousand steps of a
rerun. While any step is tainted, a command that may roll files off also works out the plan, which
adds about 0.03 s. So does `list`, if any file is restored. Printing 25,000 small files by `@all`
took about 0.2 s.

## Where the code is
| In src/ | You'll find |
|-|-|
| main.stet, reports.stet, refusals.stet | the command line, and the text that it prints |
| catalog\*.stet, with groups, history, jobs and names | the records and each change to them, with no use of the disk |
| plans\*.stet, planner.stet | the rerun plan |
| store\*.stet | the catalog's folder |
| proofs/ | the longer proofs. The terms that claims use are in the two \*_rules.stet files |
| scenes/ | tests of the whole program on a simulated machine, with a file for each subject |

To check a change, run `stet prove --thorough` and then `stet test --thorough --scripts`.
