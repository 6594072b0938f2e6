// Taking files back from an archive.
part of catalog

// Stores a sealed file again, and keeps it until it's released. Returns which file that is.
pub fn Catalog.restore(edit self, reference: Reference, content: Content) -> FileName {
  // It takes the bytes that the file was sealed with, and no others.
  claim every file: FileName {
    if (old self).means(reference, file) and (old self).sealed_content(file) == content { succeeds }
  }

  claim if succeeds {
    (old self).means(reference, result)
      and (old self).sealed_content(result) == content
      and @stored.get(result) == content
  }

  // No other file comes back or starts a stay.
  claim if succeeds {
    every file: FileName {
      @restored.has(file) == (file == result or (old @restored).has(file))
        and (file == result or (old @stored).has(file) or not @stored.has(file))
    }
  }

  claim if succeeds { plans.is_as_if_kept(@history, old @stored, @stored) }

  // It makes no version, step or taint, and changes no relative name.
  claim identical(@history, old @history) and identical(@groups, old @groups)

  file = @resolve(reference)
  sealed = @sealed_content(file) else fail Refusal.no_checksum(file)
  if content != sealed { fail Refusal.other_bytes(file) }
  @stored[file] = content
  @restored.add(file)
  spec grown = @stored
  @roll_off()  // The plan may have held other files in order to recreate this one.
  proof plans.survives_additions(@history, old @stored, grown, @stored)
  file
}

// Ends the stay of one version, or else of every version of a generation. Returns the files that
// were restored until now, oldest first.
pub fn Catalog.release(edit self, reference: Reference) -> List<FileName> {
  claim every file: FileName {
    if (old self).means(reference, file) { succeeds }
  }

  // It releases every restored file under that name, and no other.
  claim if succeeds {
    meant = (old self).resolve(reference)
    every file: FileName {
      result.has(file) == ((old @restored).has(file) and covers(reference, meant, file))
        and @restored.has(file) == ((old @restored).has(file) and not result.has(file))
    }
  }

  claim identical(@history, old @history) and identical(@groups, old @groups)

  files = @versions_named(reference).filter(file => @restored.has(file))
  @restored.remove_all(Set.of(files))
  @roll_off()
  files
}

// Restoring all the missing files, in any order and with any repeats, leaves no step blocked. Only
// the prover uses this function, since a claim can't give a series of commands.
pub fn restoring_unblocks(start: Catalog, fetch: Fetch, archive: [(FileName, Content)]) -> Bool {
  proved require start.has_no_spare_file()
  claim if succeeds { result }

  // The rule is about an archive that has all of the missing files, and nothing else.
  wanted = start.missing(fetch)
  if not archive.all(entry => wanted.has(entry.0)) { return true }
  if not wanted.all(file => archive.any(entry => entry.0 == file)) { return true }

  first = start.plan()
  proof plans.missing_is_not_remade(start.history, start.stored, fetch)
  var catalog = copy start, plan = copy first
  for at, (file, content) in archive {
    invariant every kept in start.restored { catalog.restored.has(kept) }
    invariant every entry in archive[..at] { catalog.restored.has(entry.0) }
    invariant plans.make(start.history, catalog.stored) returns _
    invariant identical(plans.make(start.history, catalog.stored), plan)
    invariant plan.carries_on(first, start.history, start.stored, catalog.stored)

    // The proof compares each plan with the one that there was just before the roll-off.
    spec stored = catalog.stored
    var grown = copy catalog.stored
    grown[file] = content
    _ = plans.make(start.history, grown)
    _ = catalog.restore(file.reference(), content)
    plan = catalog.plan()
    proof plans.survives_restore(start.history, start.stored, stored, grown, catalog.stored)
  }

  proof plans.ends_unblocked(start.history, start.stored, catalog.stored, fetch)
  plan.blocked.is_empty()
}
