// Taking files back from an archive.
part of catalog

// Stores a sealed file again, and keeps it until it's released. Returns which file that is.
pub fn Catalog.restore(edit self, reference: Reference, content: Content) -> FileName {
  // It takes the bytes that the file was sealed with, and no others.
  claim every file: FileName {
    if (old self).means(reference, file) and (old self).sealed_content(file) == content { succeeds }
  }

  claim if succeeds {
    (old self).means(reference, result)
      and (old self).sealed_content(result) == content
      and @stored.get(result) == content
  }

  // No other file comes back or starts a stay.
  claim if succeeds {
    every file: FileName {
      @restored.has(file) == (file == result or (old @restored).has(file))
        and (file == result or (old @stored).has(file) or not @stored.has(file))
    }
  }

  claim if succeeds { plans.is_as_if_kept(@history, old @stored, @stored) }

  // It makes no version, step or taint, and changes no relative name.
  claim identical(@history, old @history) and identical(@groups, old @groups)

  file = @resolve(reference)
  sealed = @sealed_content(file) else fail Refusal.no_checksum(file)
  if content != sealed { fail Refusal.other_bytes(file) }
  @stored[file] = content
  @restored.add(file)
  spec grown = @stored
  @roll_off()  // The plan may have held other files in order to recreate this one.
  proof plans.survives_additions(@history, old @stored, grown, @stored)
  file
}

// Ends the stay of one version, or else of every version of a generation. Returns the files that
// were restored until now, oldest first.
pub fn Catalog.release(edit self, reference: Reference) -> List<FileName> {
  claim every file: FileName {
    if (old self).means(reference, file) { succeeds }
  }

  // It releases every restored file under that name, and no other.
  claim if succeeds {
    meant = (old self).resolve(reference)
    every file: FileName {
      result.has(file) == ((old @restored).has(file) and covers(reference, meant, file))
        and @restored.has(file) == ((old @restored).has(file) and not result.has(file))
    }
  }

  claim identical(@history, old @history) and identical(@groups, old @groups)

  files = @versions_named(reference).filter(file => @restored.has(file))
  @restored.remove_all(Set.of(files))
  @roll_off()
  files
}
