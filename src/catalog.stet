// All that the engine knows, as one value, and every change to it. Nothing here touches the disk.
// This file has the value, the rules that every change keeps, and how to set up a catalog and its
// groups. The other changes are in its parts.
part catalog_lookups, catalog_publishing, catalog_roll_off
part catalog_jobs, catalog_steps, catalog_recovery, catalog_restores
part catalog_rules, proofs/catalog_series

import bytes { Bytes }
import ./groups { Group }
import ./history { History, Run, StepId }
import ./jobs { Draft, Job, State }
import ./names { Content, FileName, Generation, Name, Number, Reference }
import ./planner { Fetch }
import ./plans { Action, Plan }
import ./refusals { Refusal }

pub type Catalog {
  pub readonly groups: Map<Name, Group> = Map(),
  pub readonly history: History = History.new(),
  pub readonly stored: Map<FileName, Content> = Map(),  // the files that are at hand
  pub readonly jobs: Map<Name, Job> = Map(),
  pub readonly restored: Set<FileName> = Set(),  // the files that stay until they're released

  // What each file held when it rolled off. Early versions of the program didn't keep this.
  expired: Map<FileName, Content> = Map(),
}
  // ---- Every command ----
  // A refused command changes nothing.
  claim every method {
    if fails { identical(self, old self) }
  }

  // ---- Rolling off and restoring ----
  // Only sealed files are stored.
  claim every file, _ in @stored { @history.was_sealed(file) }

  // A file is stored only if it's active, it's restored, an unfinished job holds it or the plan
  // reads it. A new catalog starts out that way. It would be slow to test this of each catalog that
  // is loaded.
  claim every pub method {
    if (old self).has_no_spare_file() { @has_no_spare_file() }
  }

  // Rolling off never blocks a step: the plan is what it would have been had no file gone.
  claim every method {
    (every file, _ in old @stored { @stored.has(file) })
      or plans.is_as_if_kept(@history, old @stored, @stored)
  }

  // A file that has rolled off only comes back by being restored.
  claim every method except [restore] {
    every file, _ in @stored {
      (old @stored).has(file) or not (old @history).was_sealed(file)
    }
  }

  // Each restored file is stored, and only an operator changes which those are.
  claim every file in @restored { @stored.has(file) }
  claim every method except [restore, release] { identical(@restored, old @restored) }

  // ---- Contents and history ----
  // A file's name means the bytes that were sealed, whether or not it's stored. By the claim of
  // `sealed_content`, a stored file therefore never gets other contents.
  claim every method {
    every file: FileName {
      if (old @history).was_sealed(file) {
        @sealed_content(file) == (old self).sealed_content(file)
      }
    }
  }

  // No recorded run or bad mark is ever changed or lost.
  claim every method { @history.extends(old @history) }

  // Only sealing a file records a run, and only an operator marks one as bad.
  claim every method except [put, seal, publish] { @history.steps == old @history.steps }
  claim every method except [mark_bad] { identical(@history.bad, old @history.bad) }

  // ---- Groups ----
  // A group stays, and only an operator changes its limit.
  claim every method {
    every name, group in old @groups {
      @groups.get(name) is some(now) and now.last_number >= group.last_number
    }
  }

  claim every method except [set_limit] {
    every name, group in old @groups { @groups.get(name) is some(now) and now.limit == group.limit }
  }

  // A group has given out the number of each generation that was sealed, so a new one is unused.
  claim every generation, _ in @history.makers { is_given_out(@groups, generation) }

  // A generation comes within its group's limit only as it's first sealed, and leaves only for a
  // full set of newer ones.
  claim every method { @keeps_newest_since(old self) }

  // Each generation that is within its group's limit is stored, in its latest version.
  // allow(slow-guard): the loops are nested, but look at each generation once.
  claim every name, group in @groups {
    every number in group.active {
      @history.latest(Generation { group: name, number }) is some(file) and @stored.has(file)
    }
  }

  // ---- Jobs ----
  // Nothing changes what a job's names mean.
  claim every method {
    every name, job in old @jobs {
      @jobs.get(name) is some(now)
        and identical(now.pins, job.pins)
        and identical(now.planned, job.planned)
    }
  }

  // Each file that an unfinished job has pinned is stored, or else has yet to be sealed. Its number
  // won't be given to anyone else.
  // allow(slow-guard): the loops are nested, but look at each pin once.
  claim every _, job in @jobs {
    job.state != :running or every _, files in job.pins {
      every file in files {
        is_given_out(@groups, file.generation)
          and (@stored.has(file) or not @history.was_sealed(file))
      }
    }
  }

  // A file stays for as long as an unfinished job has it pinned.
  claim every method {
    every _, job in @jobs {
      if job.state == :running {
        every _, files in job.pins {
          every file in files {
            if (old @stored).has(file) { @stored.has(file) }
          }
        }
      }
    }
  }

  // A job only stops being unfinished by `finish` or `abandon`.
  claim every method except [finish, abandon, end] {
    every name, job in old @jobs { @jobs.get(name) is some(now) and now.state == job.state }
  }

  // A job's commands each claim to leave the other jobs alone. The rest leave them all alone.
  claim every method except [start, start_rerun, restart, read, write, seal, finish, abandon, end] {
    identical(@jobs, old @jobs)
  }

  // ---- Steps ----
  // An unfinished job has pinned all that its steps are planned to use, and all that they have
  // used.
  // allow(slow-guard): it finds each file that a step has read by a lookup or a binary search.
  claim every _, job in @jobs {
    job.state != :running or (job.pins_plan() and job.pins_drafts() and job.pins_earlier_reads())
  }

  // Only a step's own reads and writes open it, or change what it has done.
  claim every method except [read, write] {
    every name, job in @jobs {
      every step, draft in job.drafts { identical((old self).draft_of(name, step), some(draft)) }
    }
  }

  // A step of an unfinished ordinary job loses none of its reads before `seal` records them.
  claim every method {
    every name, job in @jobs {
      every step: Text, file: FileName {
        if job.state == :running and not job.is_rerun() and (old self).has_read(name, step, file) {
          job.sealed.has(step) or @has_read(name, step, file)
        }
      }
    }
  }

  // Nor, until then, does it gain a read that it didn't make.
  claim every method except [read] {
    every name, job in @jobs {
      every step: Text, file: FileName {
        if not job.is_rerun() and @has_read(name, step, file) {
          job.sealed.has(step) or (old self).has_read(name, step, file)
        }
      }
    }
  }

  // A sealed step stays sealed, and only `seal` seals one.
  claim every method {
    every name, job in old @jobs {
      every step, outputs in job.sealed {
        @jobs.get(name) is some(now) and now.sealed.get(step) == outputs
      }
    }
  }

  claim every method except [seal] {
    every name, job in @jobs {
      job.sealed.is_empty()
        or ((old @jobs).get(name) is some(was) and identical(was.sealed, job.sealed))
    }
  }

  // ---- Reruns ----
  // Each file that an unfinished rerun has pinned is stored, or one of its own steps is to write
  // it.
  // allow(slow-guard): the loops are nested, but look at each pin once.
  claim every _, job in @jobs {
    not job.is_running_rerun() or every _, files in job.pins {
      every file in files { @stored.has(file) or job.is_to_write(file, @history) }
    }
  }

  // Each step that it has still to seal is to write the next version of that step's generations.
  // allow(slow-guard): the loops are nested, but look at each planned step once.
  claim every _, job in @jobs { not job.is_running_rerun() or job.is_on_course(@history) }

  // One rerun runs at a time.
  // allow(slow-guard): the inner loop runs once, since only one job passes the test.
  claim every name, job in @jobs {
    not job.is_running_rerun()
      or every other, rival in @jobs { other == name or not rival.is_running_rerun() }
  }

pub Catalog is Bytes { is_saved = true }

pub fn Catalog.new() -> Catalog {
  claim result.has_no_spare_file()

  Catalog {}
}

pub fn Catalog.define(edit self, name: Name, limit: Number) {
  claim succeeds == not (old @groups).has(name)
  claim if succeeds { @groups[name].limit == limit }

  if @groups.has(name) { fail Refusal.group_exists(name) }
  @groups[name] = Group.new(limit)
}

pub fn Catalog.set_limit(edit self, name: Name, limit: Number) {
  claim succeeds == (old @groups).has(name)
  claim every other, group in @groups {
    group.limit == if other == name { limit } else { (old @groups)[other].limit }
  }

  edit group = @groups.get(name) else fail Refusal.unknown_group(name)
  group.set_limit(limit)
  @roll_off()
}
