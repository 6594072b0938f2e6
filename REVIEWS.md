# Reviews

## 2027-01-07, of 1545690
Two small bugs, and no wrong pin, plan or printed file. Commands below leave out `gens CATALOG`.

### Tried
- 1,000 random histories (330,000 commands) through the built program, against a new model of its
  bytes, warnings, taint, `@all` and plans. About half began on one of the two previous releases.
- A minute of seven callers at once on a group of 60 files, with 2,600 `put`s killed, and killed
  `start`s and `restart`s. No read was torn or changed, and nothing was left on the disk.
- Odd names and numbers, binary and empty files, the same bytes twice, links, named pipes, closed
  streams, files cut short, one catalog inside another, and `gens` piped into itself.
- A 5 GB file, and a year of nightly jobs that each read 2,555 files by `@all`. That made a 25 MB
  catalog, and no command that was timed took over 0.2 s.
- Not tried by hand: a power cut, a full disk, or several users.

### Bugs
1. **A catalog whose path ends in `/.` can't be used.** After `gens c init`, `gens c define g 2` and
   `gens c put g f`, run `gens c/. get g@0`. It should print the file, since that's the same folder,
   and `.`, `c/./` and `c/sub/..` all work, as does `gens c/. jobs`. It exits with 4 and says
   `gens: (an invalid path, such as one with a name that's empty, . or .., or contains a slash): the
   path or the operation is invalid`. So do `put`, `verify` and `init`. No data is lost.
2. **An `unfinished` line repeats a file.** With three files put in `day`, run
   `start m day@all day@0 day#3` and `mark-bad day@0`. It should end `unfinished m pins day#3v1`,
   since one file is tainted. It ends `unfinished m pins day#3v1 day#3v1 day#3v1`.

### For the owner to decide
Each was seen, and could hurt a user. Most follow from a rule in NOTES.md or README.md.

1. **A feed left in the catalog's incoming/ is deleted, even by the `put` that names it.** `init`
   accepts a folder that already has an empty incoming/, such as a site's drop folder. After
   `echo feed > site/incoming/t.csv`, `gens site put g site/incoming/t.csv` removes the feed, and
   then says `no such file or folder`. Neither README.md nor `--help` says to keep out of there.
2. **A correction can roll off before the step that needs it is sealed.** `r` keeps one generation.
   Job j reads r#1, a newer `r` is put, and r#1 is marked bad. The plan says `supply r#1` and
   `unfinished j pins r#1v1`. Supply it and finish that rerun, and then let j write and seal. The
   plan says `blocked j/s missing r#1v2`: the bad version was kept, and the correction wasn't.
   A correction that `rerun --partial` supplies for a blocked step goes too. Both need `restore`.
3. **`@all` can leave out a day, and nothing says so,** which the ticket set out to stop. Put
   Monday, `start tue day@+1`, put Wednesday, and `start month day@all`. The month gets just day#1
   and day#3, with no warning then or when Tuesday is sealed. A limit of 30 does the same to a month
   of 31 days.
4. **An update can be lost without a word.** `bal` keeps one generation. Run `start n bal@0 bal@+1`
   and then `put bal`. Job n's `seal` and `finish` succeed, but its balance is never current, and
   rolls off as it finishes.
5. **`seal` doesn't check the bytes.** Cut a step's written output short on the disk, and seal it.
   That succeeds, and with a limit of one the last good generation rolls off. Only a later `get`,
   `read` or `verify` finds the damage.
6. **A pipe whose writer failed still makes a generation.** `get nope@0 | put g -` stores an empty
   file, which can roll off the good one. README.md's own steps avoid this, but it doesn't say why.
7. **A rerun can leave a stale file unmarked.** A step wrote a#1 and b#1, and another made o#1 from
   b#1. After `mark-bad a#1` and a rerun that writes other bytes to b#1v2, the plan is empty and
   o#1 is still from b#1v1. A recreated file with other bytes is accepted silently too.
8. **A second `start` discards a running try's writes.** That try's `finish` then succeeds with no
   output, or its `seal` publishes only what it wrote afterwards.
9. **A stalled reader of more than 40 files keeps all that rolls off on the disk.** A group with a
   limit of one had 51 files there, until the first change after the reader ended.
