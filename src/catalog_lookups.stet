// Which files a name means, and what a file holds.
part of catalog

// Returns the one file that a reference means now. It was sealed once, but may have rolled off.
pub fn Catalog.resolve(self, reference: Reference) -> FileName {
  claim if succeeds { @means(reference, result) }

  // It's refused only if there's no such file.
  claim every file: FileName {
    if @means(reference, file) { succeeds }
  }

  group = @groups.get(reference.group) else fail Refusal.unknown_group(reference.group)
  wanted = match reference.selector {
    :back(count) => group.back(count)
    :ahead(_) | :all => none
    :numbered(number) | :exact(number, _) => some(number)
  }

  number = wanted else fail Refusal.unknown_file(reference)
  file = @history.latest(Generation { group: reference.group, number })
    else fail Refusal.unknown_file(reference)
  :exact(_, version) = reference.selector else return file
  if version > file.version { fail Refusal.unknown_file(reference) }
  FileName { ..file, version }
}

// Like `resolve`, for a reference that may be `@all`.
pub fn Catalog.resolve_files(self, reference: Reference) -> List<FileName> {
  claim if succeeds { @means_files(reference, result) }

  // `@all` is refused only if it would have no file.
  claim every file: FileName {
    is_included = reference.selector is :all
      and file.generation.group == reference.group
      and @is_active_file(file)
    if is_included or @means(reference, file) { succeeds }
  }

  if reference.selector is not :all { return [@resolve(reference)] }
  group = @groups.get(reference.group) else fail Refusal.unknown_group(reference.group)
  if group.active.is_empty() { fail Refusal.unknown_file(reference) }
  group.active.map(number => {
    generation = Generation { group: reference.group, number }
    @history.latest(generation) else panic("an active generation was sealed")
  })
}

// Returns the version that a reference gives, or else every version of its generation, oldest
// first.
fn Catalog.versions_named(self, reference: Reference) -> List<FileName> {
  file = @resolve(reference)
  if reference.selector is :exact(_, _) { [file] } else { @history.versions(file.generation) }
}

pub fn Catalog.content(self, file: FileName) -> Content {
  @stored.get(file) else fail Refusal.rolled_off(file)
}

// Returns what a file was sealed with, or none if it rolled off before the catalog kept that.
pub fn Catalog.sealed_content(self, file: FileName) -> Content? {
  claim if @stored.has(file) { result == @stored.get(file) }

  @stored.get(file) else @expired.get(file)
}
