# gens: generations for batch jobs

A catalog of numbered, immutable file generations, kept in a folder. It fixes names such as "the
current generation" when a job starts, records what each step read, and works out what has to be
rerun after a bad input. It doesn't run your programs: your scripts call it to read and write files.

Build it with `stet build`, and put tmp/main on your PATH as `gens`. `gens --help` lists the commands.

| Name | Means |
|-|-|
| `trades@0`, `trades@-1` | the current generation of the group `trades`, and the one before it |
| `trades@+1` | the next generation, which the job will write |
| `trades#3` | generation 3, in its latest version |
| `trades#3v1` | one file that never changes. A rerun makes `trades#3v2` |

## A night
```sh
gens bank init
gens bank define trades 5    # keeps five generations
gens bank define rates 5
gens bank define sorted 1
gens bank define report 5
printf '30\n10\n' | gens bank put trades -
echo 900 | gens bank put rates -

# Each step reads, writes and then seals. Seal only if the work succeeded.
sort_step() {
  gens bank read $1 $2 trades@0 > in && sort -n in > out &&
    gens bank write $1 $2 sorted@+1 out && gens bank seal $1 $2
}
price_step() {
  rate=$(gens bank read $1 $2 rates@0) && gens bank read $1 $2 sorted@+1 > in &&
    awk "{ print \$1 * $rate }" in > out &&
    gens bank write $1 $2 report@+1 out && gens bank seal $1 $2
}

gens bank start mon trades@0 rates@0 sorted@+1 report@+1
sort_step mon sort
price_step mon price
gens bank finish mon
echo 20 | gens bank put sorted -    # a newer generation rolls sorted#1 off
```
If a job fails, `gens bank restart JOB`, or the same `start` again, prints the same names and the
steps that are already sealed. Run the others again from their beginning.

## A bad input
```sh
gens bank mark-bad 'rates#1'
```
```text
bad rates#1v1
tainted report#1v1
supply rates#1 writes rates#1v2
recreate mon/sort reads trades#1v1 writes sorted#1v2
rerun mon/price reads rates#1v2 sorted#1v2 writes report#1v2
```
`plan` prints that plan again, and `rerun` starts a job that carries it out. Each step there has the
name that the plan gives it, and its relative names mean the same generations as the first time.
```sh
gens bank rerun fix
echo 9 | gens bank write fix 'rates#1' 'rates#1' -
gens bank seal fix 'rates#1'
sort_step fix mon/sort
price_step fix mon/price
gens bank finish fix
gens bank get report@0    # 90 and 270
```
Had trades#1 rolled off too, the plan would say `blocked mon/price missing trades#1v1`. Then
`rerun --partial` does just the steps that can run. Or, if you have the missing file elsewhere, mark
it bad as well, and the plan asks you to supply it.

**Exit codes:** 1 if the catalog refuses the command, 2 for a wrong command line, 3 if `plan` or
`rerun` finds a blocked step, and 4 if the catalog or a file can't be read or written.

## How sure it is
**Proved,** of the catalog as a value in memory:
- No command changes the names that a job has pinned. An ordinary job's read gets the pinned file,
  and is noted in its step. What a name means in a rerun job is only tested.
- An ordinary job never starts with an input that's gone. A file that any job has pinned stays until
  that job is finished or abandoned.
- The tainted files are exactly the bad ones and those that the recorded reads derive from them.
- A plan lists every step whose latest run read or made a tainted file, to be run or as blocked.
- Each generation that a planned step needs is stored and untainted, or the step that makes it
  comes earlier in the plan.
- Given which files are ready, the planner blocks a step only for a file that stands in its way, and
  runs a sound step only for a later one that needs it.

**Checked on every call:** a seal never replaces a stored file, a step reads only what earlier steps
made, and a file or a catalog matches its checksum before it's used.

**Only tested:**
- Which generation a relative name picks, that old ones do roll off, that a seal records the step's
  reads, the versions in a plan, and that following a plan clears the taint. These are compared with
  a slow model on random histories.
- All that happens on disk. A simulation kills commands, cuts the power and fails the disk at each
  file operation, and runs pairs of commands at once. Scripts run the built program.

Files are streamed, so memory doesn't limit their size. But a command reads the whole catalog, which
keeps all history, and a change rewrites it. After a year of 50 jobs a night, that was 11 MB, and a
command took about 0.15 s.
