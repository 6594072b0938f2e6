// Recovering from a bad file.
part of catalog

// The file may have rolled off, since what was derived from it may not have.
pub fn Catalog.mark_bad(edit self, reference: Reference) -> FileName {
  file = @resolve(reference)
  @history.mark_bad(file)
  file
}

pub fn Catalog.plan(self) -> Plan { plans.make(@history, @stored) }
