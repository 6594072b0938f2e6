// All that the engine knows, as one value, and every change to it. Nothing here touches the disk.
part catalog_jobs, catalog_steps, catalog_recovery

import bytes { Bytes }
import ./groups { Group }
import ./history { History, Run }
import ./jobs { Draft, Job, State }
import ./names { Content, FileName, Generation, Name, Number, Reference }
import ./plans { Action, Plan }
import ./refusals { Refusal }

pub type Catalog {
  pub readonly groups: Map<Name, Group> = Map(),
  pub readonly history: History = History.new(),
  pub readonly stored: Map<FileName, Content> = Map(),  // the files that haven't rolled off
  pub readonly jobs: Map<Name, Job> = Map(),
}
  // Nothing changes what a job's names mean.
  claim every method {
    every name, job in old @jobs {
      @jobs.get(name) is some(now)
        and identical(now.pins, job.pins)
        and identical(now.planned, job.planned)
    }
  }

  // A file stays for as long as an unfinished job has it pinned.
  claim every method {
    every _, job in @jobs {
      if job.state == :running {
        every _, file in job.pins {
          if (old @stored).has(file) { @stored.has(file) }
        }
      }
    }
  }

  // A stored file never gets other contents.
  claim every method {
    every file, content in old @stored { not @stored.has(file) or @stored.get(file) == content }
  }

  // A job only stops being unfinished by `finish` or `abandon`.
  claim every method except [finish, abandon, end] {
    every name, job in old @jobs { @jobs.get(name) is some(now) and now.state == job.state }
  }

  // No recorded run or bad mark is ever changed or lost.
  claim every method { @history.extends(old @history) }

  // Only sealing a file records a run, and only an operator marks one as bad.
  claim every method except [put, seal] { @history.steps == old @history.steps }
  claim every method except [mark_bad] { identical(@history.bad, old @history.bad) }

  // Only a step's own reads and writes open it, or change what it has done.
  claim every method except [read, write] {
    every name, job in @jobs {
      every step, draft in job.drafts { identical((old self).draft_of(name, step), some(draft)) }
    }
  }

  // A sealed step stays sealed, and only `seal` seals one.
  claim every method {
    every name, job in old @jobs {
      every step, outputs in job.sealed {
        @jobs.get(name) is some(now) and now.sealed.get(step) == outputs
      }
    }
  }

  claim every method except [seal] {
    every name, job in @jobs {
      job.sealed.is_empty()
        or ((old @jobs).get(name) is some(was) and identical(was.sealed, job.sealed))
    }
  }

  // A job's commands each claim to leave the other jobs alone. The rest leave them all alone.
  claim every method except [start, start_rerun, restart, read, write, seal, finish, abandon, end] {
    identical(@jobs, old @jobs)
  }

  // A refused command changes nothing.
  claim every method {
    if fails { identical(self, old self) }
  }

spec fn Catalog.draft_of(self, name: Name, step: Text) -> Draft? {
  if @jobs.get(name) is some(job) { job.drafts.get(step) } else { none }
}

spec fn Catalog.keeps_other_jobs(self, before: Catalog, name: Name) -> Bool {
  every other, job in before.jobs { other == name or identical(@jobs.get(other), some(job)) }
}

pub Catalog is Bytes { is_saved = true }

pub fn Catalog.new() -> Catalog { Catalog {} }

pub fn Catalog.define(edit self, name: Name, limit: Number) {
  if @groups.has(name) { fail Refusal.group_exists(name) }
  @groups[name] = Group.new(limit)
}

pub fn Catalog.set_limit(edit self, name: Name, limit: Number) {
  edit group = @groups.get(name) else fail Refusal.unknown_group(name)
  group.set_limit(limit)
  @roll_off()
}

// Adds a file from outside as the group's next generation.
pub fn Catalog.put(edit self, name: Name, content: Content) -> FileName {
  // It's recorded as a step that read nothing.
  claim if succeeds {
    @history.adds_step(old @history, Run { job: none, inputs: [], outputs: [result] })
  }

  edit group = @groups.get(name) else fail Refusal.unknown_group(name)
  generation = Generation { group: name, number: group.reserve() }
  file = FileName { generation, version: 1 }
  @history.add_step("{generation}", Run { job: none, inputs: [], outputs: [file] })
  @admit(file, content)
  @roll_off()
  file
}

// Returns the file that a reference means now. It was sealed once, but may have rolled off.
pub fn Catalog.resolve(self, reference: Reference) -> FileName {
  group = @groups.get(reference.group) else fail Refusal.unknown_group(reference.group)
  wanted = match reference.selector {
    :back(count) => group.back(count)
    :ahead(_) => none
    :numbered(number) | :exact(number, _) => some(number)
  }

  number = wanted else fail Refusal.unknown_file(reference)
  file = @history.latest(Generation { group: reference.group, number })
    else fail Refusal.unknown_file(reference)
  :exact(_, version) = reference.selector else return file
  if version > file.version { fail Refusal.unknown_file(reference) }
  FileName { ..file, version }
}

pub fn Catalog.content(self, file: FileName) -> Content {
  @stored.get(file) else fail Refusal.rolled_off(file)
}

// Stores a file that was just sealed. A new version takes the place of the old one, if it has one.
fn Catalog.admit(edit self, file: FileName, content: Content) {
  require not @stored.has(file)

  @stored[file] = content
  if file.version == 1 {
    @groups[file.generation.group].activate(file.generation.number)
  }
}

// Returns the latest version of each generation that is within its group's limit.
pub fn Catalog.active_files(self) -> Set<FileName> {
  var files = Set<FileName>()
  for name, group in @groups {
    for number in group.active {
      generation = Generation { group: name, number }
      files.add(@history.latest(generation) else panic("an active generation was sealed"))
    }
  }

  files
}

// Drops every file that is neither within its group's limit nor pinned by an unfinished job.
fn Catalog.roll_off(edit self) {
  claim identical(@jobs, old @jobs)

  active = @active_files()
  holders = @holders()
  @stored.retain((file, _) => active.has(file) or holders.has(file))
}

// Returns all that the store has to keep: the sealed files, and what open steps have written.
pub fn Catalog.files_to_keep(self) -> List<(FileName, Content)> {
  var files = @stored.map((file, content) => (copy file, content))
  for _, job in @jobs {
    for _, draft in job.drafts {
      for file, content in draft.outputs { files.push((file, content)) }
    }
  }

  files
}
