# Reviews

## 2027-01-07, of 1545690
Two small bugs, and no wrong pin, plan or printed file. Commands below leave out `gens CATALOG`.

### Tried
- 1,000 random histories (330,000 commands) through the built program, against a new model of its
  bytes, warnings, taint, `@all` and plans. About half began on one of the two previous releases.
- A minute of seven callers at once on a group of 60 files, with 2,600 `put`s killed, and killed
  `start`s and `restart`s. No read was torn or changed, and nothing was left on the disk.
- Odd names and numbers, binary and empty files, the same bytes twice, links, named pipes, closed
  streams, files cut short, one catalog inside another, and `gens` piped into itself.
- A 5 GB file, and a year of nightly jobs that each read 2,555 files by `@all`. That made a 25 MB
  catalog, and no command that was timed took over 0.2 s.
- Not tried by hand: a power cut, a full disk, or several users.

### Bugs
1. **A catalog whose path ends in `/.` can't be used.** After `gens c init`, `gens c define g 2` and
   `gens c put g f`, run `gens c/. get g@0`. It should print the file, since that's the same folder,
   and `.`, `c/./` and `c/sub/..` all work, as does `gens c/. jobs`. It exits with 4 and says
   `gens: (an invalid path, such as one with a name that's empty, . or .., or contains a slash): the
   path or the operation is invalid`. So do `put`, `verify` and `init`. No data is lost.
2. **An `unfinished` line repeats a file.** With three files put in `day`, run
   `start m day@all day@0 day#3` and `mark-bad day@0`. It should end `unfinished m pins day#3v1`,
   since one file is tainted. It ends `unfinished m pins day#3v1 day#3v1 day#3v1`.

### For the owner to decide
Each was seen, and could hurt a user. Most follow from a rule in NOTES.md or README.md.

1. **A feed left in the catalog's incoming/ is deleted, even by the `put` that names it.** `init`
   accepts a folder that already has an empty incoming/, such as a site's drop folder. After
   `echo feed > site/incoming/t.csv`, `gens site put g site/incoming/t.csv` removes the feed, and
   then says `no such file or folder`. Neither README.md nor `--help` says to keep out of there.
2. **A correction can roll off before the step that needs it is sealed.** `r` keeps one generation.
   Job j reads r#1, a newer `r` is put, and r#1 is marked bad. The plan says `supply r#1` and
   `unfinished j pins r#1v1`. Supply it and finish that rerun, and then let j write and seal. The
   plan says `blocked j/s missing r#1v2`: the bad version was kept, and the correction wasn't.
   A correction that `rerun --partial` supplies for a blocked step goes too. Both need `restore`.
3. **`@all` can leave out a day, and nothing says so,** which the ticket set out to stop. Put
   Monday, `start tue day@+1`, put Wednesday, and `start month day@all`. The month gets just day#1
   and day#3, with no warning then or when Tuesday is sealed. A limit of 30 does the same to a month
   of 31 days.
4. **An update can be lost without a word.** `bal` keeps one generation. Run `start n bal@0 bal@+1`
   and then `put bal`. Job n's `seal` and `finish` succeed, but its balance is never current, and
   rolls off as it finishes.
5. **`seal` doesn't check the bytes.** Cut a step's written output short on the disk, and seal it.
   That succeeds, and with a limit of one the last good generation rolls off. Only a later `get`,
   `read` or `verify` finds the damage.
6. **A pipe whose writer failed still makes a generation.** `get nope@0 | put g -` stores an empty
   file, which can roll off the good one. README.md's own steps avoid this, but it doesn't say why.
7. **A rerun can leave a stale file unmarked.** A step wrote a#1 and b#1, and another made o#1 from
   b#1. After `mark-bad a#1` and a rerun that writes other bytes to b#1v2, the plan is empty and
   o#1 is still from b#1v1. A recreated file with other bytes is accepted silently too.
8. **A second `start` discards a running try's writes.** That try's `finish` then succeeds with no
   output, or its `seal` publishes only what it wrote afterwards.
9. **A stalled reader of more than 40 files keeps all that rolls off on the disk.** A group with a
   limit of one had 51 files there, until the first change after the reader ended.

## 2027-01-07, of afe7953
A second look at the same code, where the review above didn't go. Two more bugs, and the first loses
data. The bugs and cases above still stand.

### Tried
- 5,375 runs of 13 commands under `strace`, with a full disk, an I/O error, an interruption or a
  kill injected at each file call. Each command was done or not done, lost no file, and could be
  tried again.
- A catalog that was swapped while in use, put back from a backup, copied by hard links, or had its
  parts behind links. Odd entries in files/ and incoming/, and files' modes.
- Files that were cut, grown, touched or renamed during a `put` or a `get`. Signals and a size limit
  during a `put`, half-read input, and paths that aren't UTF-8.
- A balance recovered through 1,500 nights by `missing --sources`, `restore`, `rerun` and `release`.
  The total was right. Steps that read or wrote 4,000 groups took about 0.02 s a command.
- Not tried: a real power cut, a disk that is really full, a network disk, or a second user.

### Bugs
1. **Switching a link to the catalog during a change destroys the catalog that it's switched to.**
   An operator might do that to go over to a standby or a repaired copy.
   ```sh
   gens A init; gens A define g 3
   gens B init; gens B define h 3; echo precious | gens B put h -
   ln -s A cur; echo x > f
   (while gens cur put g f; do :; done) & sleep 0.1; ln -sfn B cur; sleep 0.05; rm f; wait
   gens B get h@0
   ```
   That should print `precious`, since no command named `h` and its file is within its limit. The
   `put` under way should go wholly to A, or fail. In 30 of 100 runs, the file's bytes were deleted.
   In 17 of those, `get` said `the stored copy of h#1v1 is lost or damaged`. In the other 13 it said
   `there is no group h`, since B's records had been replaced too. The `put` that did it exited with
   0, and gave no warning. `mv A old; mv B A` did the same to a command that was slowed by `strace`,
   but not in 100 runs at full speed.
2. **One unreadable file makes `verify` report no damaged file at all.** Put `a`, `b` and `c` in a
   group `g`. In files/, overwrite the first and delete the third. `verify` rightly prints
   `damaged g#1v1` and `damaged g#3v1`. Now make the second unreadable: inject EIO into its reads as
   a bad sector would, or move it elsewhere and leave a link, or put a folder in its place. `verify`
   should still list the other two, and name g#2v1, since it's to "check every stored file". It
   prints no `damaged` line, and exits with 4 and one error, such as
   `gens: c/files/0263…813f: the system reported an error`. So on a failing disk, the operator is
   given no name to restore.

### For the owner to decide
Each was seen, and could hurt a user. Most follow from a rule in NOTES.md or README.md.

1. **Putting back an older `catalog` file deletes the newer files.** A damaged catalog has no other
   cure. Put Monday, copy `catalog`, put Tuesday, and copy it back. `verify` passes, and the next
   `put` silently removes Tuesday's bytes and gives its name, g#2v1, to other bytes. README.md
   doesn't say how to back up a catalog.
2. **Abandoning a job and starting a new one can post twice.** Job n seals `bal@+1`, and is
   abandoned. `start n2 bal@0 bal@+1` pins n's balance as `bal@0`, and neither command says so.
3. **Repeating `mark-bad r#1` after the rerun condemns the correction,** and all that was remade
   from it. That can't be taken back, so the whole rerun has to be done again.
4. **A step that read a bad file and wasn't sealed leaves no trace once its job ends.** Run
   `read j pay r@0`, and then `abandon j`, or else `restart j` and `finish j`. Neither `mark-bad r#1`
   nor `lineage r#1` mentions j, though the step may have sent payments.
5. **A plan can ask for a sound file that it let go.** A step that read nothing wrote a#1 and b#1,
   and another read both. Mark a#1 bad, and put a newer `b`, whose limit is one. b#1v1 rolls off and
   `missing` prints nothing, but the `supply` step can't be sealed without b#1. Had the two files
   been `put`, it would have been held for the plan.
6. **A `put` that exits with 4 may have added its generation,** as `put g f > /dev/full` does, or
   one whose last sync fails. A script that retries then has that day twice in `@all`.
7. **A feed that is still being written is sealed short.** With `(echo one; sleep 0.5; echo two) >
   feed &`, a `put g feed` stores just `one`, exits with 0, and can roll off the good generation.
8. **A private file becomes readable by all.** A source with mode 600 is stored with 644 under the
   usual umask. Putting the same bytes again, even in another group, gives the first copy the second
   caller's mode, which may open it up or shut its readers out.
9. **The very bytes that were marked bad count as sound when they come again,** as the correction or
   by `put`. There's no warning, so an operator who picks the wrong file gets an empty plan.
10. **`@-1` can skip a generation.** With a limit of one, run `start j g@+1`, two `put`s and
    `limit g 3`, and then let j write and seal. `g@0` is g#3 and `g@-1` is g#1, though g#2 was sealed.
