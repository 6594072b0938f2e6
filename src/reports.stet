// The text that commands print.
import ./catalog { Catalog }
import ./names { Content, FileName, Generation, Name, Reference }
import ./planner { Fetch }
import ./plans { Action, Plan }

// Lists each group, and below it its stored files, newest first.
pub fn listing(catalog: Catalog) -> Text {
  files_by_group = catalog.stored.keys().group_by(file => file.generation.group)
  active = catalog.active_files()
  holders = catalog.holders()
  tainted = catalog.history.tainted()
  restored_inputs = restored_plan_inputs(catalog)
  var text = ""
  for name in catalog.groups.keys().sorted() {
    group = catalog.groups[name]
    text.add("{name} limit {group.limit}\n")
    files = files_by_group.get(name) else continue
    var offset = 0
    for file in files.sorted_by(file => (-file.generation.number, -file.version)) {
      text.add("  {file} {size_of(catalog.stored[file])}{health(catalog, tainted, file)}")
      is_restored = catalog.restored.has(file)
      if is_restored { text.add(", restored") }
      if active.has(file) {
        text.add(", @{offset}")
        offset -= 1
      } else if holders.get(file) is some(names) {
        text.add(", held by {names.join(" ")}")
      } else if is_held_for_plan(file, is_restored, restored_inputs) {
        text.add(", held for the plan")
      }

      text.add("\n")
    }
  }

  text
}

// Whether the plan reads a stored file that isn't active, and that no job holds. Only the plan or a
// restore can keep such a file (see `Catalog.has_no_spare_file`), so if it isn't restored, the plan
// must read it.
fn is_held_for_plan(file: FileName, is_restored: Bool, restored_inputs: Set<FileName>) -> Bool {
  not is_restored or restored_inputs.has(file)
}

// Returns the restored files that the plan reads.
fn restored_plan_inputs(catalog: Catalog) -> Set<FileName> {
  if catalog.restored.is_empty() { return Set() }  // This saves working out the plan.
  catalog.restored.intersection(catalog.plan().inputs())
}

pub fn jobs(catalog: Catalog) -> Text {
  catalog.jobs.map((name, job) => "{name} {job.state.name}\n").join("")
}

pub fn status(catalog: Catalog, name: Name) -> Text {
  job = catalog.job(name)
  var text = "{name} {job.state.name}\n"
  for reference, files in job.pins {
    for file in files { text.add("pin {reference} {file}\n") }
  }

  for step, _ in job.sealed { text.add("sealed {step}\n") }
  for step, action in job.planned {
    if not job.sealed.has(step) { text.add("todo {action_line(step, action)}") }
  }

  for step, draft in job.drafts {
    text.add("open {step}\n")
    for file in draft.inputs { text.add("  read {file}\n") }
    for file, content in draft.outputs { text.add("  wrote {file} {size_of(content)}\n") }
  }

  text
}

// Says which step made a file and from what, and which steps have read it.
pub fn lineage(catalog: Catalog, file: FileName) -> Text {
  (maker, made) = catalog.history.origin(file)
  presence = if catalog.stored.has(file) { "stored" } else { "rolled off" }
  var text = "{file} {presence}{health(catalog, catalog.history.tainted(), file)}\n"
  text.add(if made.job is none { "put from outside\n" } else { "made by {maker.label}\n" })
  for input in made.inputs { text.add("from {input}\n") }
  for step in catalog.history.steps {
    if step.runs.any(run => run.inputs.has(file)) { text.add("read by {step.label}\n") }
  }

  text
}

// Lists some bad files, and everything that was derived from them.
pub fn taint(catalog: Catalog, bad: [FileName]) -> Text {
  reached = catalog.history.spread(Set.of(bad))
  reached.map(file => if bad.has(file) { "bad {file}\n" } else { "tainted {file}\n" }).join("")
}

// Lists a plan's actions in order, then the steps that are blocked, and then the unfinished jobs
// whose steps may yet be tainted.
pub fn plan(catalog: Catalog, the_plan: Plan) -> Text {
  steps = catalog.history.steps
  var text = ""
  for action in the_plan.actions { text.add(action_line(steps[action.step].label, action)) }
  for blocked in the_plan.blocked {
    text.add("blocked {steps[blocked.step].label} missing {blocked.missing}\n")
  }

  tainted = catalog.history.tainted()
  for name, job in catalog.jobs {
    if job.state != :running { continue }
    files = job.pinned_files().filter(file => tainted.has(file))
    if not files.is_empty() { text.add("unfinished {name}{file_list("pins", files)}\n") }
  }

  text
}

// Lists the files that would unblock the plan, by group and then by number.
pub fn missing(catalog: Catalog, fetch: Fetch) -> Text {
  files = catalog.missing(fetch).keys()
  lines(files.sorted_by(file => (file.generation.group[..], file.generation.number)))
}

// Returns the warnings that come with looking up some names, for a job or for none: first of taint,
// and then of what each `@all` leaves out.
pub fn lookup_warnings(
  catalog: Catalog,
  meanings: Map<Reference, List<FileName>>,
  asking: Name?,
) -> List<Text> {
  taint_warnings(catalog, meanings) + left_out_warnings(catalog, meanings.keys(), asking)
}

// Returns a warning for each bad or tainted file that one of these names means.
pub fn taint_warnings(catalog: Catalog, meanings: Map<Reference, List<FileName>>) -> List<Text> {
  tainted = catalog.history.tainted()
  var texts = List<Text>()
  for reference, files in meanings {
    verb = if reference.selector is :all { "includes" } else { "is" }
    for file in files {
      if tainted.has(file) { texts.push("{reference} {verb} {file}, which is tainted") }
    }
  }

  texts
}

// Returns a warning for each generation that an `@all` among these names leaves out because a job
// has still to seal it. The job that is `asking` isn't warned of its own.
fn left_out_warnings(catalog: Catalog, references: [Reference], asking: Name?) -> List<Text> {
  var texts = List<Text>()
  for reference in references {
    if reference.selector is not :all { continue }
    for (generation, job) in catalog.pending(reference.group) {
      if job == asking { continue }
      texts.push("{reference} leaves out {generation}, which {job} has still to seal")
    }
  }

  texts
}

// Returns a warning for each version of a generation that may repeat its bad data, and that no plan
// will treat as bad.
pub fn unmarked_version_warnings(catalog: Catalog, generation: Generation) -> List<Text> {
  tainted = catalog.history.tainted()
  var texts = catalog.history.versions(generation)
    .filter(file => not tainted.has(file))
    .map(file => "{file} still counts as sound, so mark it too if it has the same fault")
  for name, job in catalog.jobs {
    if job.state == :running
        and job.pins.get(generation.reference()) is some([file])
        and not catalog.history.was_sealed(file) {
      texts.push("the unfinished job {name} is to seal {file}, which will count as the correction")
    }
  }

  texts
}

pub fn lines(files: [FileName]) -> Text { files.map(file => "{file}\n").join("") }

fn size_of(content: Content) -> Text { content.size.with_noun("byte", "bytes") }

fn health(catalog: Catalog, tainted: Set<FileName>, file: FileName) -> Text {
  if catalog.history.bad.has(file) { ", bad" } else if tainted.has(file) { ", tainted" } else { "" }
}

fn action_line(label: Str, action: Action) -> Text {
  files = file_list("reads", action.inputs) + file_list("writes", action.outputs)
  "{action.kind.name} {label}{files}\n"
}

// Names each file once, where it first comes.
fn file_list(verb: Str, files: [FileName]) -> Text {
  if files.is_empty() { "" } else { " {verb} {Set.of(files).map(file => "{file}").join(" ")}" }
}
