// Runs commands on the catalog in the folder c, and looks at or harms its files.
import codec
import file_details
import io
import sha256
import server/scenarios { CommandResult, run_command }

// Runs a command that has to succeed quietly, and returns what it prints.
pub fn gens(arguments: Str, input: Str = "") -> Text {
  outcome = run_command("c {arguments}", input: input)
  expect (outcome.exit_code, outcome.stderr) == (0, "")
  outcome.stdout
}

pub fn expect_error(arguments: Str, exit_code: Int, message: Str) {
  expect run_command("c {arguments}") == CommandResult { exit_code, stderr: "gens: {message}\n" }
}

// Runs a job whose one step, `s`, reads each of `inputs` and writes the next generation of
// `output`.
pub fn run_job(job: Str, inputs: Str, output: Str) {
  _ = gens("start {job} {inputs} {output}@+1")
  for input in inputs.words() { _ = gens("read {job} s {input}") }
  _ = gens("write {job} s {output}@+1 -", "{job}\n")
  _ = gens("seal {job} s")
  _ = gens("finish {job}")
}

// Does a `supply` step of the rerun job `fix`, which makes a generation's second version.
pub fn supply(generation: Str, correction: Str) {
  expect gens("write fix '{generation}' '{generation}' -", correction) == ""
  expect gens("seal fix '{generation}'") == "{generation}v2\n"
}

// Does a step of the rerun job `fix`, which joins its inputs. Returns what its seal prints.
pub fn redo(step: Str, inputs: Str, output: Str) -> Text {
  seen = inputs.words().map(input => gens("read fix {step} {input}")).join("")
  _ = gens("write fix {step} {output}@+1 -", seen)
  gens("seal fix {step}")
}

pub fn stored_path(text: Str) -> Text { "c/files/{codec.hex(sha256.sha256(text))}" }

pub fn incoming_count() -> Int {
  var count = 0
  scenarios.main_host().edit_disk(disk => {
    count = disk.files.count((path, _) => path.contains("incoming/"))
  })

  count
}

// Points the link `at` to `target`, as `ln -sfn` does.
pub fn link(target: Path, at: Path) {
  file_details.make_symlink(target, "new-link")
  io.rename("new-link", at)
}

// What can happen to a stored file, and the reason that it then can't be read.
pub table Harm | reason: Str {
  unharmed     | ""
  overwritten  | ""
  deleted      | ""
  forbidden    | "access is denied"
  folder       | "it's a folder"
  link         | "it's a symbolic link, which isn't followed"
  pipe         | "it's a pipe, a socket or a device that can't be used here"
}

pub fn Harm.apply(self, text: Str) {
  here: Path = "."
  path = here.inside(stored_path(text)) else panic("it's a relative path")
  if self is :deleted | :folder | :pipe { io.remove(path) }
  match self {
    :unharmed | :deleted => {}
    :overwritten => io.save(path, "other\n")
    :forbidden => file_details.chmod(path, 0)
    :folder => io.make_folders(path)
    :link => link("../../new", path)
    :pipe => file_details.make_pipe(path, 0o600)
  }
}
