// The command line.
import cli
import io
import system
import ./catalog { Catalog }
import ./names {
  BadReference, FileName, Name, NotOneFile, Number, Reference, parse_reference, parse_single,
}
import ./planner { Fetch }
import ./refusals { Refusal }
import ./reports
import ./store { Dir }

// Keeps generations of files for batch jobs, in the folder CATALOG.
// A NAME is relative, as in trades@0, trades@-1 and trades@+1, or fixed, as in trades#3 and
// trades#3v1.
// For get, start and read, trades@all is every generation that has a relative name, oldest first.
data Options { catalog: cli.File, command: Command }

type Command =
  | init  // make an empty catalog
  | define(group: Name, limit: Number)  // add a group that keeps LIMIT generations
  | limit(group: Name, limit: Number)  // change how many generations a group keeps
  | put(group: Name, file: cli.FileOrDash)  // add a file from outside as the next generation
  | get(name: Text)  // print a file, outside any job
  | list  // list the groups and their files
  | start(job: Name, names: List<Text>)  // start a job, and fix what its names mean
  | restart(job: Name)  // resume an unfinished job
  | read(job: Name, step: Text, name: Text)  // print a step's input, and record that it read it
  | write(job: Name, step: Text, name: Text, file: cli.FileOrDash)  // store a step's output
  | seal(job: Name, step: Text)  // complete a step, and publish its outputs
  | finish(job: Name)  // end a job, and release its files
  | abandon(job: Name)  // end a job that won't be completed
  | status(job: Name)  // show a job's names and steps
  | jobs  // list the jobs
  | lineage(name: Text)  // show what a file was made from, and which steps read it
  | mark_bad(name: Text)  // mark a file as bad, and show the taint and the plan
  | plan  // show what has to be rerun, in order
  | rerun(job: Name, RerunOptions)  // start a job that carries out the plan
  | missing(MissingOptions)  // list the files to restore, so that no step is blocked
  | restore(name: Text, file: cli.FileOrDash)  // store a sealed file again, until it's released
  | release(name: Text)  // let a restored file roll off again
  | verify  // check every stored file against its checksum

data RerunOptions {
  partial: Bool,  // go ahead without the steps that are blocked
}

data MissingOptions {
  sources: Bool,  // list what came from outside, and not the nearest files
}

Options is cli.Cli { catalog as "CATALOG", command as "COMMAND" }

// Only the store writes files, and each caller of its sweep first makes the catalog durable.
claim never uses files except [
  files.read,
  store.open_dir,
  store.create,
  store.change,
  store.change_with_file,
  store.lock,
  store.put_off_sweep,
  store.reclaim,
]

// These two take only the names that the store gives its own files.
claim never uses io.Folder.remove except [store.remove_content, store.remove_incoming]
claim never uses store.remove_content except [store.sweep_files]
claim never uses store.sweep_files except [store.change, store.reclaim]

// No command prints a stored file without first giving any warnings.
claim before store.Opened.print(_) { warn called }

const exit_refused: u8 = 1
const exit_usage: u8 = 2
const exit_blocked: u8 = 3
const exit_storage: u8 = 4

// A wrong name is a wrong command line, even if there's no catalog.
fn Command.check_names(self) {
  match self {
    :get(name) | :read(_, _, name) => _ = parse_reference(name)
    :start(_, names) => for name in names { _ = parse_reference(name) }
    :write(_, _, name, _) | :lineage(name) | :mark_bad(name) | :restore(name, _) | :release(name) =>
      _ = parse_single(name)
    else => {}
  }
}

fn open_and_run(path: Path, command: Command) -> u8 {
  command.check_names()
  dir = store.open_dir(path, creates: command is :init)
  run(dir, command) catch io.Error(error) {
    // If this fails too, the full disk is still the thing to report.
    if error.reason is :full {
      store.reclaim(dir) catch _ {}
    }

    fail error
  }
}

fn run(dir: Dir, command: Command) -> u8 {
  match command {
    :init => store.create(dir)
    :define(group, limit) => store.change(dir, (edit catalog) => catalog.define(group, limit))
    :limit(group, limit) => store.change(dir, (edit catalog) => catalog.set_limit(group, limit))
    :put(group, source) => put(dir, group, source.path())
    :get(name) => get(dir, parse_reference(name))
    :list => io.write_stdout(reports.listing(store.load(dir)))
    :start(job, names) => {
      references = Set.of(names.map(name => parse_reference(name)))
      begin(dir, job, (edit catalog) => catalog.start(job, references))
    }
    :restart(job) => begin(dir, job, (edit catalog) => catalog.restart(job))
    :read(job, step, name) => read_input(dir, job, step, parse_reference(name))
    :write(job, step, name, source) =>
      write_output(dir, job, step, parse_single(name), source.path())
    :seal(job, step) =>
      io.write_stdout(reports.lines(store.change(dir, (edit catalog) => catalog.seal(job, step))))
    :finish(job) => store.change(dir, (edit catalog) => catalog.finish(job))
    :abandon(job) => store.change(dir, (edit catalog) => catalog.abandon(job))
    :status(job) => io.write_stdout(reports.status(store.load(dir), job))
    :jobs => io.write_stdout(reports.jobs(store.load(dir)))
    :lineage(name) => show_lineage(dir, parse_single(name))
    :mark_bad(name) => mark_bad(dir, parse_single(name))
    :plan => return show_plan(dir)
    :rerun(job, options) =>
      begin(dir, job, (edit catalog) => catalog.start_rerun(job, options.partial))
    :missing(options) => {
      fetch: Fetch = if options.sources { :sources } else { :nearest }
      io.write_stdout(reports.missing(store.load(dir), fetch))
    }
    :restore(name, source) => restore(dir, parse_single(name), source.path())
    :release(name) => release(dir, parse_single(name))
    :verify => return verify(dir)
  }

  0
}

fn put(dir: Dir, group: Name, source: Path?) {
  file = store.change_with_file(dir, source, (edit catalog, content) => catalog.put(group, content))
  io.write_stdout("{file}\n")
}

fn get(dir: Dir, reference: Reference) {
  input = store.inspect(dir, catalog => {
    files = catalog.resolve_files(reference)
    Input {
      opened: store.open(dir, catalog, files),
      warnings: reports.lookup_warnings(catalog, Map.of_pairs([(reference, files)]), asking: none),
    }
  })

  input.print()
}

// The files that a command is to print, once the folder is no longer locked.
type Input { opened: store.Opened, warnings: List<Text> }

fn Input.print(self) {
  warn(@warnings)
  @opened.print()
}

// Starts or restarts a job, and prints its status.
fn begin(dir: Dir, job: Name, start: fn(edit Catalog) fails Refusal) {
  (status, warnings) = store.change(dir, (edit catalog) => {
    start(edit catalog)
    pins = catalog.job(job).pins
    (reports.status(catalog, job), reports.lookup_warnings(catalog, pins, asking: job))
  })

  warn(warnings)
  io.write_stdout(status)
}

fn read_input(dir: Dir, job: Name, step: Text, reference: Reference) {
  input = store.change(dir, (edit catalog) => {
    files = catalog.read(job, step, reference)
    Input {
      opened: store.open(dir, catalog, files),
      warnings: reports.taint_warnings(catalog, Map.of_pairs([(reference, files)])),
    }
  })

  input.print()
}

fn write_output(dir: Dir, job: Name, step: Text, reference: Reference, source: Path?) {
  store.change_with_file(dir, source, (edit catalog, content) => {
    catalog.write(job, step, reference, content)
  })
}

fn show_lineage(dir: Dir, reference: Reference) {
  catalog = store.load(dir)
  io.write_stdout(reports.lineage(catalog, catalog.resolve(reference)))
}

fn mark_bad(dir: Dir, reference: Reference) {
  (text, warnings) = store.change(dir, (edit catalog) => {
    marked = catalog.mark_bad(reference)
    (
      reports.taint(catalog, marked) + reports.plan(catalog, catalog.plan()),
      reports.unmarked_version_warnings(catalog, marked[0].generation),
    )
  })

  warn(warnings)
  io.write_stdout(text)
}

fn show_plan(dir: Dir) -> u8 {
  catalog = store.load(dir)
  plan = catalog.plan()
  io.write_stdout(reports.plan(catalog, plan))
  if plan.blocked.is_empty() { 0 } else { exit_blocked }
}

fn restore(dir: Dir, reference: Reference, source: Path?) {
  (file, warnings) = store.change_with_file(dir, source, (edit catalog, content) => {
    restored = catalog.restore(reference, content)
    (restored, reports.taint_warnings(catalog, Map.of_pairs([(reference, [restored])])))
  })

  warn(warnings)
  io.write_stdout("{file}\n")
}

fn release(dir: Dir, reference: Reference) {
  io.write_stdout(reports.lines(store.change(dir, (edit catalog) => catalog.release(reference))))
}

fn verify(dir: Dir) -> u8 {
  damaged = store.find_damage(dir)
  for damage in damaged {
    if damage.read_error is some(error) {
      print_error("can't read {damage.file}: {error.unquoted()}")
    }

    io.write_stdout("damaged {damage.file}\n")
  }

  if damaged.is_empty() { 0 } else { exit_storage }
}

fn warn(warnings: [Text]) {
  for warning in warnings { io.print_error("gens: warning: {warning}") }
}

fn print_error(message: Str) { Log.line("gens: {system.unquoted_line(message)}") }

fn report(exit_code: u8, message: Str) -> u8 {
  print_error(message)
  exit_code
}

fn main() -> u8 {
  options = cli.read<Options>("gens") catch e { return cli.report(e) }
  open_and_run(options.catalog.path(), options.command) catch e {
    match e {
      Refusal(refusal) => report(
        if refusal is :blocked(_, _) { exit_blocked } else { exit_refused },
        refusal.message(),
      )
      BadReference(bad) => report(exit_usage, "{bad.text} isn't a name like trades@0 or trades#3")
      NotOneFile(bad) => report(exit_usage, "only get, start and read accept {bad.reference}")
      store.Problem(problem) => report(exit_storage, problem.message())
      io.Error(error) => report(exit_storage, error.unquoted())
    }
  }
}
