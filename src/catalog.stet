// All that the engine knows, as one value, and every change to it. Nothing here touches the disk.
part catalog_jobs, catalog_steps, catalog_recovery, catalog_restores
part catalog_rules, proofs/catalog_series

import bytes { Bytes }
import ./groups { Group }
import ./history { History, Run, StepId }
import ./jobs { Draft, Job, State }
import ./names { Content, FileName, Generation, Name, Number, Reference }
import ./planner { Fetch }
import ./plans { Action, Plan }
import ./refusals { Refusal }

pub type Catalog {
  pub readonly groups: Map<Name, Group> = Map(),
  pub readonly history: History = History.new(),
  pub readonly stored: Map<FileName, Content> = Map(),  // the files that are at hand
  pub readonly jobs: Map<Name, Job> = Map(),
  pub readonly restored: Set<FileName> = Set(),  // the files that stay until they're released

  // What each file held when it rolled off. Early versions of the program didn't keep this.
  expired: Map<FileName, Content> = Map(),
}
  // Only sealed files are stored.
  claim every file, _ in @stored { @history.was_sealed(file) }

  // Each restored file is stored, and only an operator changes which those are.
  claim every file in @restored { @stored.has(file) }
  claim every method except [restore, release] { identical(@restored, old @restored) }

  // A group has given out the number of each generation that was sealed, so a new one is unused.
  claim every generation, _ in @history.makers { is_given_out(@groups, generation) }

  // Each generation that is within its group's limit is stored, in its latest version.
  // allow(slow-guard): the loops are nested, but look at each generation once.
  claim every name, group in @groups {
    every number in group.active {
      @history.latest(Generation { group: name, number }) is some(file) and @stored.has(file)
    }
  }

  // Each file that an unfinished job has pinned is stored, or else has yet to be sealed. Its number
  // won't be given to anyone else.
  // allow(slow-guard): the loops are nested, but look at each pin once.
  claim every _, job in @jobs {
    job.state != :running or every _, files in job.pins {
      every file in files {
        is_given_out(@groups, file.generation)
          and (@stored.has(file) or not @history.was_sealed(file))
      }
    }
  }

  // An unfinished job has pinned all that its steps are planned to use, and all that they have
  // used.
  // allow(slow-guard): it finds each file that a step has read by a lookup or a binary search.
  claim every _, job in @jobs {
    job.state != :running or (job.pins_plan() and job.pins_drafts() and job.pins_earlier_reads())
  }

  // Each file that an unfinished rerun has pinned is stored, or one of its own steps is to write
  // it.
  // allow(slow-guard): the loops are nested, but look at each pin once.
  claim every _, job in @jobs {
    not job.is_running_rerun() or every _, files in job.pins {
      every file in files { @stored.has(file) or job.is_to_write(file, @history) }
    }
  }

  // Each step that it has still to seal is to write the next version of that step's generations.
  // allow(slow-guard): the loops are nested, but look at each planned step once.
  claim every _, job in @jobs { not job.is_running_rerun() or job.is_on_course(@history) }

  // One rerun runs at a time.
  // allow(slow-guard): the inner loop runs once, since only one job passes the test.
  claim every name, job in @jobs {
    not job.is_running_rerun()
      or every other, rival in @jobs { other == name or not rival.is_running_rerun() }
  }

  // Nothing else is stored, unless it's restored, an unfinished job holds it or the plan reads it.
  // A new catalog starts out that way. It would be slow to test this of each catalog that is
  // loaded.
  claim every pub method {
    if (old self).has_no_spare_file() { @has_no_spare_file() }
  }

  // A generation comes within its group's limit only as it's first sealed, and leaves only for a
  // full set of newer ones.
  claim every method { @keeps_newest_since(old self) }

  // A group stays, and only an operator changes its limit.
  claim every method {
    every name, group in old @groups {
      @groups.get(name) is some(now) and now.last_number >= group.last_number
    }
  }

  claim every method except [set_limit] {
    every name, group in old @groups { @groups.get(name) is some(now) and now.limit == group.limit }
  }

  // Nothing changes what a job's names mean.
  claim every method {
    every name, job in old @jobs {
      @jobs.get(name) is some(now)
        and identical(now.pins, job.pins)
        and identical(now.planned, job.planned)
    }
  }

  // A file stays for as long as an unfinished job has it pinned.
  claim every method {
    every _, job in @jobs {
      if job.state == :running {
        every _, files in job.pins {
          every file in files {
            if (old @stored).has(file) { @stored.has(file) }
          }
        }
      }
    }
  }

  // Rolling off never blocks a step: the plan is what it would have been had no file gone.
  claim every method {
    (every file, _ in old @stored { @stored.has(file) })
      or plans.is_as_if_kept(@history, old @stored, @stored)
  }

  // A stored file never gets other contents.
  claim every method {
    every file, content in old @stored { not @stored.has(file) or @stored.get(file) == content }
  }

  // A file's name means the bytes that were sealed, whether or not it's stored.
  claim every method {
    every file: FileName {
      if (old @history).was_sealed(file) {
        @sealed_content(file) == (old self).sealed_content(file)
      }
    }
  }

  // A file that has rolled off only comes back by being restored.
  claim every method except [restore] {
    every file, _ in @stored {
      (old @stored).has(file) or not (old @history).was_sealed(file)
    }
  }

  // A job only stops being unfinished by `finish` or `abandon`.
  claim every method except [finish, abandon, end] {
    every name, job in old @jobs { @jobs.get(name) is some(now) and now.state == job.state }
  }

  // No recorded run or bad mark is ever changed or lost.
  claim every method { @history.extends(old @history) }

  // Only sealing a file records a run, and only an operator marks one as bad.
  claim every method except [put, seal, publish] { @history.steps == old @history.steps }
  claim every method except [mark_bad] { identical(@history.bad, old @history.bad) }

  // Only a step's own reads and writes open it, or change what it has done.
  claim every method except [read, write] {
    every name, job in @jobs {
      every step, draft in job.drafts { identical((old self).draft_of(name, step), some(draft)) }
    }
  }

  // A step of an unfinished ordinary job loses none of its reads before `seal` records them.
  claim every method {
    every name, job in @jobs {
      every step: Text, file: FileName {
        if job.state == :running and not job.is_rerun() and (old self).has_read(name, step, file) {
          job.sealed.has(step) or @has_read(name, step, file)
        }
      }
    }
  }

  // Nor, until then, does it gain a read that it didn't make.
  claim every method except [read] {
    every name, job in @jobs {
      every step: Text, file: FileName {
        if not job.is_rerun() and @has_read(name, step, file) {
          job.sealed.has(step) or (old self).has_read(name, step, file)
        }
      }
    }
  }

  // A sealed step stays sealed, and only `seal` seals one.
  claim every method {
    every name, job in old @jobs {
      every step, outputs in job.sealed {
        @jobs.get(name) is some(now) and now.sealed.get(step) == outputs
      }
    }
  }

  claim every method except [seal] {
    every name, job in @jobs {
      job.sealed.is_empty()
        or ((old @jobs).get(name) is some(was) and identical(was.sealed, job.sealed))
    }
  }

  // A job's commands each claim to leave the other jobs alone. The rest leave them all alone.
  claim every method except [start, start_rerun, restart, read, write, seal, finish, abandon, end] {
    identical(@jobs, old @jobs)
  }

  // A refused command changes nothing.
  claim every method {
    if fails { identical(self, old self) }
  }

pub Catalog is Bytes { is_saved = true }

pub fn Catalog.new() -> Catalog {
  claim result.has_no_spare_file()

  Catalog {}
}

pub fn Catalog.define(edit self, name: Name, limit: Number) {
  claim succeeds == not (old @groups).has(name)
  claim if succeeds { @groups[name].limit == limit }

  if @groups.has(name) { fail Refusal.group_exists(name) }
  @groups[name] = Group.new(limit)
}

pub fn Catalog.set_limit(edit self, name: Name, limit: Number) {
  claim succeeds == (old @groups).has(name)
  claim every other, group in @groups {
    group.limit == if other == name { limit } else { (old @groups)[other].limit }
  }

  edit group = @groups.get(name) else fail Refusal.unknown_group(name)
  group.set_limit(limit)
  @roll_off()
}

// Adds a file from outside as the group's next generation.
pub fn Catalog.put(edit self, name: Name, content: Content) -> FileName {
  claim succeeds == (old @groups).has(name)

  // The file is stored, and is the group's newest.
  claim if succeeds {
    result.generation.group == name
      and @stored.get(result) == content
      and @groups[name].active.last() == result.generation.number
  }

  // It's recorded as a step that read nothing.
  claim if succeeds {
    @history.adds_step(old @history, Run { job: none, inputs: [], outputs: [result] })
  }

  edit group = @groups.get(name) else fail Refusal.unknown_group(name)
  generation = Generation { group: name, number: group.reserve() }
  file = FileName { generation, version: 1 }
  var files = Map<FileName, Content>()
  files[file] = content
  @publish("{generation}", none, Run { job: none, inputs: [], outputs: [file] }, files)
  prove @groups[name].active.has(generation.number)
  prove @groups[name].active.last() == generation.number
  spec grown = @stored
  @roll_off()
  proof plans.survives_additions(@history, old @stored, grown, @stored)
  file
}

// Returns the one file that a reference means now. It was sealed once, but may have rolled off.
pub fn Catalog.resolve(self, reference: Reference) -> FileName {
  claim if succeeds { @means(reference, result) }

  // It's refused only if there's no such file.
  claim every file: FileName {
    if @means(reference, file) { succeeds }
  }

  group = @groups.get(reference.group) else fail Refusal.unknown_group(reference.group)
  wanted = match reference.selector {
    :back(count) => group.back(count)
    :ahead(_) | :all => none
    :numbered(number) | :exact(number, _) => some(number)
  }

  number = wanted else fail Refusal.unknown_file(reference)
  file = @history.latest(Generation { group: reference.group, number })
    else fail Refusal.unknown_file(reference)
  :exact(_, version) = reference.selector else return file
  if version > file.version { fail Refusal.unknown_file(reference) }
  FileName { ..file, version }
}

// Like `resolve`, for a reference that may be `@all`.
pub fn Catalog.resolve_files(self, reference: Reference) -> List<FileName> {
  claim if succeeds { @means_files(reference, result) }

  // `@all` is refused only if it would have no file.
  claim every file: FileName {
    is_included =
      reference.selector is :all and file.generation.group == reference.group and @is_current(file)
    if is_included or @means(reference, file) { succeeds }
  }

  if reference.selector is not :all { return [@resolve(reference)] }
  group = @groups.get(reference.group) else fail Refusal.unknown_group(reference.group)
  if group.active.is_empty() { fail Refusal.unknown_file(reference) }
  group.active.map(number => {
    generation = Generation { group: reference.group, number }
    @history.latest(generation) else panic("an active generation was sealed")
  })
}

// Returns the version that a reference gives, or else every version of its generation, oldest
// first.
fn Catalog.versions_named(self, reference: Reference) -> List<FileName> {
  file = @resolve(reference)
  if reference.selector is :exact(_, _) { [file] } else { @history.versions(file.generation) }
}

pub fn Catalog.content(self, file: FileName) -> Content {
  @stored.get(file) else fail Refusal.rolled_off(file)
}

// Returns what a file was sealed with, or none if it rolled off before the catalog kept that.
pub fn Catalog.sealed_content(self, file: FileName) -> Content? {
  claim if @stored.has(file) { result == @stored.get(file) }

  @stored.get(file) else @expired.get(file)
}

// Records a run, and stores its outputs. It's a new step's with that label, or else it repeats one.
fn Catalog.publish(
  edit self,
  label: Str,
  repeated: StepId?,
  take run: Run,
  files: Map<FileName, Content>,
) {
  proved require run.outputs == files.keys()
  proved require every _, job in @jobs {
    if job.state == :running {
      every step, action in job.planned { job.sealed.has(step) or action.step != repeated }
    }
  }

  claim @history.records(old @history, repeated, run)
  claim @history.seals(old @history, run.outputs)
  claim every file: FileName {
    @stored.get(file) == if files.has(file) { files.get(file) } else { (old @stored).get(file) }
  }

  claim takes_in(@groups, old @groups, files)

  if repeated is some(step) {
    // allow(slow-guard): it only looks at the files of this one step.
    @history.add_rerun(step, run)
  } else {
    // allow(slow-guard): so does this.
    @history.add_step(label, run)
  }

  prove every file: FileName {
    if @history.was_sealed(file) { files.has(file) or (old @history).was_sealed(file) }
  }

  add_files(files, edit @stored)
  activate(files, edit @groups)
}

fn add_files(files: Map<FileName, Content>, edit stored: Map<FileName, Content>) {
  proved require every file, _ in files { not stored.has(file) }
  claim every file: FileName {
    stored.get(file) == if files.has(file) { files.get(file) } else { (old stored).get(file) }
  }

  for file, content in files { stored[file] = content }
}

// Adds each new generation to its group. A new version takes the place of the old one, if it has
// one.
fn activate(files: Map<FileName, Content>, edit groups: Map<Name, Group>) {
  claim takes_in(groups, old groups, files)
  claim every file, _ in files { file.version > 1 or is_given_out(groups, file.generation) }

  for file, _ in files {
    invariant has_same_numbering(groups, old groups)
    invariant every generation: Generation {
      first = FileName { generation, version: 1 }
      is_kept_if_newest(
        groups,
        generation,
        is_active(old groups, generation) or (files.has(first) and not _rest.has(first)),
      )
    }

    if file.version == 1 {
      // allow(slow-guard): it searches a list that `activate` then sorts.
      groups[file.generation.group].activate(file.generation.number)
    }
  }
}

// Returns the latest version of each generation that is within its group's limit.
pub fn Catalog.active_files(self) -> Set<FileName> {
  claim every file: FileName { result.has(file) == @is_current(file) }

  var files = Set<FileName>()
  for name, group in @groups {
    invariant every file in files { @is_current(file) }
    invariant every file: FileName {
      if @is_current(file) and not _rest.has(file.generation.group) { files.has(file) }
    }

    spec earlier = files
    for at, number in group.active {
      invariant every file in files { @is_current(file) }
      invariant every file in earlier { files.has(file) }
      invariant every done in group.active[..at] {
        @history.latest(Generation { group: name, number: done }) is some(file) and files.has(file)
      }

      generation = Generation { group: name, number }
      files.add(@history.latest(generation) else panic("an active generation was sealed"))
    }
  }

  files
}

// Drops every file that isn't within its group's limit, restored, pinned by an unfinished job or
// read by the plan.
fn Catalog.roll_off(edit self) {
  claim identical(self, Catalog { ..old self, stored: @stored, expired: @expired })
  claim every file: FileName {
    is_needed =
      @restored.has(file) or is_held(@jobs, file) or plans.is_read(file, @history, old @stored)
    @stored.get(file)
      == if (old self).is_current(file) or is_needed { (old @stored).get(file) } else { none }
  }

  claim @has_no_spare_file()
  claim plans.is_as_if_kept(@history, old @stored, @stored)

  active = @active_files()
  holders = @holders()
  planned = @plan().inputs()
  spare = @stored.filter(
    (file, _) => not (active.has(file)
      or @restored.has(file)
      or holders.has(file)
      or planned.has(file))
  )
  expire(spare, edit @stored, edit @expired)
  prove every file: FileName {
    is_kept = active.has(file) or @restored.has(file) or holders.has(file) or planned.has(file)
    @stored.get(file) == if is_kept { (old @stored).get(file) } else { none }
  }

  proof plans.survives_roll_off(@history, old @stored, @stored)
}

fn expire(
  files: Map<FileName, Content>,
  edit stored: Map<FileName, Content>,
  edit expired: Map<FileName, Content>,
) {
  claim every file: FileName {
    stored.get(file) == (if files.has(file) { none } else { (old stored).get(file) })
      and expired.get(file)
        == if files.has(file) { files.get(file) } else { (old expired).get(file) }
  }

  for file, content in files { expired[file] = content }
  stored.retain((file, _) => not files.has(file))
}

// Returns all that the store has to keep: the sealed files, and what open steps have written.
pub fn Catalog.files_to_keep(self) -> List<(FileName, Content)> {
  claim every entry: (FileName, Content) { result.has(entry) == @needs(entry.0, entry.1) }

  var files = @stored.map((file, content) => (copy file, content))
  for _, job in @jobs {
    invariant every entry in files { @needs(entry.0, entry.1) }
    invariant every file, content in @stored { files.has((file, content)) }
    invariant every name, done in @jobs {
      _rest.has(name) or every entry: (FileName, Content) {
        if done.has_written(entry.0, entry.1) { files.has(entry) }
      }
    }

    files.append(job.unsealed_outputs())
  }

  files
}
