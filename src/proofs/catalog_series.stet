// What holds after a series of commands. A claim can't give such a series, so each is a function
// that is claimed to return true. Only the prover uses them.
part of catalog

// Marking any one of the files that a step read by a name taints all that the step made.
pub fn marking_taints_reader(
  take catalog: Catalog,
  job: Name,
  step: Text,
  reference: Reference,
  bad: FileName,
) -> Bool {
  claim if succeeds { result }

  if not catalog.read(job, step, reference).has(bad) { return true }
  prove not catalog.jobs[job].sealed.has(step)
  spec id = catalog.jobs[job].planned.get(step)?.step else catalog.history.steps.size
  outputs = catalog.seal(job, step)
  spec runs = catalog.history.steps[id].runs
  prove runs[runs.size - 1].inputs.has(bad) and runs[runs.size - 1].outputs == outputs
  _ = catalog.mark_bad(bad.reference())
  prove catalog.history.bad.has(bad)
  tainted = catalog.history.tainted()
  outputs.all(file => tainted.has(file))
}

// Restoring all the missing files, in any order and with any repeats, leaves no step blocked.
pub fn restoring_unblocks(start: Catalog, fetch: Fetch, archive: [(FileName, Content)]) -> Bool {
  proved require start.has_no_spare_file()
  claim if succeeds { result }

  // The rule is about an archive that has all of the missing files, and nothing else.
  wanted = start.missing(fetch)
  if not archive.all(entry => wanted.has(entry.0)) { return true }
  if not wanted.all(file => archive.any(entry => entry.0 == file)) { return true }

  first = start.plan()
  proof plans.missing_is_not_remade(start.history, start.stored, fetch)
  var catalog = copy start, plan = copy first
  for at, (file, content) in archive {
    invariant every kept in start.restored { catalog.restored.has(kept) }
    invariant every entry in archive[..at] { catalog.restored.has(entry.0) }
    invariant plans.make(start.history, catalog.stored) returns _
    invariant identical(plans.make(start.history, catalog.stored), plan)
    invariant plan.carries_on(first, start.history, start.stored, catalog.stored)

    // The proof compares each plan with the one that there was just before the roll-off.
    spec stored = catalog.stored
    var grown = copy catalog.stored
    grown[file] = content
    _ = plans.make(start.history, grown)
    _ = catalog.restore(file.reference(), content)
    plan = catalog.plan()
    proof plans.survives_restore(start.history, start.stored, stored, grown, catalog.stored)
  }

  proof plans.ends_unblocked(start.history, start.stored, catalog.stored, fetch)
  plan.blocked.is_empty()
}
