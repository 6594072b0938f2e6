// The command line.
import cli
import io
import system
import ./catalog { Catalog }
import ./names {
  BadReference, FileName, Name, NotOneFile, Number, Reference, parse_reference, parse_single,
}
import ./planner { Fetch }
import ./refusals { Refusal }
import ./reports
import ./store { Dir }

// Keeps generations of files for batch jobs, in the folder CATALOG.
// A NAME is relative, as in trades@0, trades@-1 and trades@+1, or fixed, as in trades#3 and
// trades#3v1.
// For get, start and read, trades@all is every generation that has a relative name, oldest first.
data Options { catalog: cli.File, command: Command }

type Command =
  | init  // make an empty catalog
  | define(group: Name, limit: Number)  // add a group that keeps LIMIT generations
  | limit(group: Name, limit: Number)  // change how many generations a group keeps
  | put(group: Name, file: cli.FileOrDash)  // add a file from outside as the next generation
  | get(name: Text)  // print a file, outside any job
  | list  // list the groups and their files
  | start(job: Name, names: List<Text>)  // start a job, and fix what its names mean
  | restart(job: Name)  // resume an unfinished job
  | read(job: Name, step: Text, name: Text)  // print a step's input, and record that it read it
  | write(job: Name, step: Text, name: Text, file: cli.FileOrDash)  // store a step's output
  | seal(job: Name, step: Text)  // complete a step, and publish its outputs
  | finish(job: Name)  // end a job, and release its files
  | abandon(job: Name)  // end a job that won't be completed
  | status(job: Name)  // show a job's names and steps
  | jobs  // list the jobs
  | lineage(name: Text)  // show what a file was made from, and which steps read it
  | mark_bad(name: Text)  // mark a file as bad, and show the taint and the plan
  | plan  // show what has to be rerun, in order
  | rerun(job: Name, RerunOptions)  // start a job that carries out the plan
  | missing(MissingOptions)  // list the files to restore, so that no step is blocked
  | restore(name: Text, file: cli.FileOrDash)  // store a sealed file again, until it's released
  | release(name: Text)  // let a restored file roll off again
  | verify  // check every stored file against its checksum

data RerunOptions {
  partial: Bool,  // go ahead without the steps that are blocked
}

data MissingOptions {
  sources: Bool,  // list what came from outside, and not the nearest files
}

Options is cli.Cli { catalog as "CATALOG", command as "COMMAND" }

// Only the store writes files, and each caller of its sweep first makes the catalog durable.
claim never uses files except [
  files.read,
  store.open_dir,
  store.create,
  store.change,
  store.change_with_file,
  store.lock,
  store.put_off_sweep,
  store.reclaim,
]

// These two take only the names that the store gives its own files.
claim never uses io.Folder.remove except [store.remove_content, store.remove_incoming]
claim never uses store.remove_content except [store.sweep_files]
claim never uses store.sweep_files except [store.change, store.reclaim]

// No command prints a stored file without first giving any warnings.
claim before store.Opened.print(_) { warn called }

const exit_refused: u8 = 1
const exit_usage: u8 = 2
const exit_blocked: u8 = 3
const exit_storage: u8 = 4

fn run(path: Path, command: Command) -> u8 {
  // The path may come to lead to another catalog, so no command opens it twice.
  claim store.open_dir.calls.size <= 1

  match command {
    :init => with_dir(path, dir => store.create(dir), creates: true)
    :define(group, limit) => change(path, (edit catalog) => catalog.define(group, limit))
    :limit(group, limit) => change(path, (edit catalog) => catalog.set_limit(group, limit))
    :put(group, source) => put(path, group, source.path())
    :get(name) => get(path, parse_reference(name))
    :list => show(path, catalog => reports.listing(catalog))
    :start(job, names) => {
      references = Set.of(names.map(name => parse_reference(name)))
      begin(path, job, (edit catalog) => catalog.start(job, references))
    }
    :restart(job) => begin(path, job, (edit catalog) => catalog.restart(job))
    :read(job, step, name) => read_input(path, job, step, parse_reference(name))
    :write(job, step, name, source) =>
      write_output(path, job, step, parse_single(name), source.path())
    :seal(job, step) => change_and_list(path, (edit catalog) => catalog.seal(job, step))
    :finish(job) => change(path, (edit catalog) => catalog.finish(job))
    :abandon(job) => change(path, (edit catalog) => catalog.abandon(job))
    :status(job) => show(path, catalog => reports.status(catalog, job))
    :jobs => show(path, catalog => reports.jobs(catalog))
    :lineage(name) => show_lineage(path, parse_single(name))
    :mark_bad(name) => mark_bad(path, parse_single(name))
    :plan => return with_dir(path, show_plan)
    :rerun(job, options) =>
      begin(path, job, (edit catalog) => catalog.start_rerun(job, options.partial))
    :missing(options) => {
      fetch: Fetch = if options.sources { :sources } else { :nearest }
      show(path, catalog => reports.missing(catalog, fetch))
    }
    :restore(name, source) => restore(path, parse_single(name), source.path())
    :release(name) => release(path, parse_single(name))
    :verify => return with_dir(path, verify)
  }

  0
}

// Opens the catalog's folder for a command, which does all its work in this one call.
//
// A wrong name is a wrong command line, even if there's no catalog. So `work` isn't allowed to fail
// with one, and a command has to parse its names first.
fn with_dir<T: Owned>(
  path: Path,
  work: fn(Dir) -> T fails Refusal | store.Problem | io.Error,
  creates: Bool = false,
) -> T {
  dir = store.open_dir(path, creates)
  work(dir) catch io.Error(error) {
    // If this fails too, the full disk is still the thing to report.
    if error.reason is :full {
      store.reclaim(dir) catch _ {}
    }

    fail error
  }
}

// Prints a report, and changes nothing.
fn show(path: Path, describe: fn(Catalog) -> Text fails Refusal) {
  with_dir(path, dir => io.write_stdout(describe(store.load(dir))))
}

// Makes a change, and prints nothing.
fn change(path: Path, apply: fn(edit Catalog) fails Refusal) {
  with_dir(path, dir => store.change(dir, apply))
}

// Makes a change, and prints the names of the files that it returns.
fn change_and_list(path: Path, apply: fn(edit Catalog) -> List<FileName> fails Refusal) {
  with_dir(path, dir => {
    files = store.change(dir, apply)
    io.write_stdout(reports.lines(files))
  })
}

fn put(path: Path, group: Name, source: Path?) {
  with_dir(path, dir => {
    file =
      store.change_with_file(dir, source, (edit catalog, content) => catalog.put(group, content))
    io.write_stdout("{file}\n")
  })
}

fn get(path: Path, reference: Reference) {
  with_dir(path, dir => {
    input = store.inspect(dir, catalog => {
      files = catalog.resolve_files(reference)
      warnings = reports.lookup_warnings(catalog, Map.of_pairs([(reference, files)]), asking: none)
      Input { opened: store.open(dir, catalog, files), warnings }
    })

    input.print()
  })
}

// The files that a command is to print, once the folder is no longer locked.
type Input { opened: store.Opened, warnings: List<Text> }

fn Input.print(self) {
  warn(@warnings)
  @opened.print()
}

// Starts or restarts a job, and prints its status.
fn begin(path: Path, job: Name, start: fn(edit Catalog) fails Refusal) {
  with_dir(path, dir => {
    (status, warnings) = store.change(dir, (edit catalog) => {
      start(edit catalog)
      pins = catalog.job(job).pins
      (reports.status(catalog, job), reports.lookup_warnings(catalog, pins, asking: job))
    })

    warn(warnings)
    io.write_stdout(status)
  })
}

fn read_input(path: Path, job: Name, step: Text, reference: Reference) {
  with_dir(path, dir => {
    input = store.change(dir, (edit catalog) => {
      files = catalog.read(job, step, reference)
      warnings = reports.taint_warnings(catalog, Map.of_pairs([(reference, files)]))
      Input { opened: store.open(dir, catalog, files), warnings }
    })

    input.print()
  })
}

fn write_output(path: Path, job: Name, step: Text, reference: Reference, source: Path?) {
  with_dir(path, dir => {
    store.change_with_file(dir, source, (edit catalog, content) => {
      catalog.write(job, step, reference, content)
    })
  })
}

fn show_lineage(path: Path, reference: Reference) {
  show(path, catalog => reports.lineage(catalog, catalog.resolve(reference)))
}

fn mark_bad(path: Path, reference: Reference) {
  with_dir(path, dir => {
    (text, warnings) = store.change(dir, (edit catalog) => {
      marked = catalog.mark_bad(reference)
      (
        reports.taint(catalog, marked) + reports.plan(catalog, catalog.plan()),
        reports.unmarked_version_warnings(catalog, marked[0].generation),
      )
    })

    warn(warnings)
    io.write_stdout(text)
  })
}

fn show_plan(dir: Dir) -> u8 {
  catalog = store.load(dir)
  plan = catalog.plan()
  io.write_stdout(reports.plan(catalog, plan))
  if plan.blocked.is_empty() { 0 } else { exit_blocked }
}

fn restore(path: Path, reference: Reference, source: Path?) {
  with_dir(path, dir => {
    (file, warnings) = store.change_with_file(dir, source, (edit catalog, content) => {
      restored = catalog.restore(reference, content)
      (restored, reports.taint_warnings(catalog, Map.of_pairs([(reference, [restored])])))
    })

    warn(warnings)
    io.write_stdout("{file}\n")
  })
}

fn release(path: Path, reference: Reference) {
  change_and_list(path, (edit catalog) => catalog.release(reference))
}

fn verify(dir: Dir) -> u8 {
  damaged = store.find_damage(dir)
  for damage in damaged {
    if damage.read_error is some(error) {
      print_error("can't read {damage.file}: {error.unquoted()}")
    }

    io.write_stdout("damaged {damage.file}\n")
  }

  if damaged.is_empty() { 0 } else { exit_storage }
}

fn warn(warnings: [Text]) {
  for warning in warnings { io.print_error("gens: warning: {warning}") }
}

fn print_error(message: Str) { Log.line("gens: {system.unquoted_line(message)}") }

fn report(exit_code: u8, message: Str) -> u8 {
  print_error(message)
  exit_code
}

fn main() -> u8 {
  options = cli.read<Options>("gens") catch e { return cli.report(e) }
  run(options.catalog.path(), options.command) catch e {
    match e {
      Refusal(refusal) => report(
        if refusal is :blocked(_, _) { exit_blocked } else { exit_refused },
        refusal.message(),
      )
      BadReference(bad) => report(exit_usage, "{bad.text} isn't a name like trades@0 or trades#3")
      NotOneFile(bad) => report(exit_usage, "only get, start and read accept {bad.reference}")
      store.Problem(problem) => report(exit_storage, problem.message())
      io.Error(error) => report(exit_storage, error.unquoted())
    }
  }
}
