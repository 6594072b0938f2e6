import ./names { parse_reference }

// Different sizes are enough to tell contents apart.
fn content(size: Size) -> Content { Content { size, sha256: [0; 32] } }

fn spaced(files: [FileName]) -> Text { files.map(file => "{file}").join(" ") }

fn Catalog.stored_names(self) -> Text { @stored.map((file, _) => "{file}").sorted().join(" ") }

fn Catalog.meaning(self, reference: Str) -> Text { "{@resolve(parse_reference(reference))}" }

// Returns a catalog whose one group, `in`, has had `count` generations.
fn with_inputs(limit: Number, count: Size) -> Catalog {
  var catalog = Catalog.new()
  catalog.define("in", limit)
  for size in 0..count { _ = catalog.put("in", content(size)) }
  catalog
}

test "a group keeps its newest generations, up to its limit" {
  catalog = with_inputs(limit: 2, count: 3)
  expect catalog.stored_names() == "in#2v1 in#3v1"
  expect catalog.content(catalog.resolve(parse_reference("in#1"))) fails :rolled_off(_)
}

test "relative names count back from the newest generation" {
  catalog = with_inputs(limit: 2, count: 3)
  expect catalog.meaning("in@0") == "in#3v1"
  expect catalog.meaning("in@-1") == "in#2v1"
  expect catalog.meaning("in#1v1") == "in#1v1"
  expect catalog.meaning(each("in@-2", "in@+1", "in#4", "in#3v2")) fails :unknown_file(_)
  expect catalog.meaning("out@0") fails :unknown_group("out")
}

test "a lower limit rolls generations off, and a higher one doesn't bring them back" {
  var catalog = with_inputs(limit: 3, count: 3)
  catalog.set_limit("in", 1)
  catalog.set_limit("in", 3)
  expect catalog.stored_names() == "in#3v1"
  expect catalog.meaning("in@-1") fails :unknown_file(_)
}

test "a group is defined once" {
  var catalog = with_inputs(limit: 1, count: 1)
  expect catalog.define("in", 5) fails :group_exists("in")
}

fn Catalog.begin(edit self, job: Name, references: Str) {
  @start(job, Set.of(references.words().map(word => parse_reference(word))))
}

fn Catalog.pinned(self, job: Name) -> Text { spaced(@job(job).pinned_files()) }

test "a file is held until the last job that pinned it has ended" {
  var catalog = with_inputs(limit: 1, count: 1)
  catalog.begin("a", "in@0")
  _ = catalog.put("in", content(7))
  catalog.begin("b", "in#1")
  catalog.finish("a")
  expect catalog.stored_names() == "in#1v1 in#2v1"
  expect catalog.meaning("in@-1") fails :unknown_file(_)
  catalog.abandon("b")
  expect catalog.stored_names() == "in#2v1"
  expect catalog.begin("c", "in#1") fails :rolled_off(_)
}

test "no number is given out twice" {
  var catalog = with_inputs(limit: 5, count: 1)
  catalog.begin("a", "in@+2 in@+1 in@+1")
  catalog.begin("b", "in@+1")
  catalog.abandon("b")
  expect (catalog.pinned("a"), catalog.pinned("b")) == ("in#3v1 in#2v1", "in#4v1")
  expect "{catalog.put("in", content(7))}" == "in#5v1"
}

test "a job can't skip a generation" {
  var catalog = with_inputs(limit: 5, count: 1)
  references = each("in@+2", "in@+9223372036854775807 in@+9223372036854775806")
  expect catalog.begin("a", references) fails :skips_generation(_)
}

test "a job can't update a group that another is about to add to" {
  var catalog = with_inputs(limit: 5, count: 1)
  catalog.begin("a", "in@0 in@+1")
  expect catalog.begin("b", "in@0 in@+1") fails :update_pending("in", "a")
  catalog.abandon("a")
  catalog.begin("b", "in@0 in@+1")
}

test "a job's name isn't used for another job" {
  var catalog = with_inputs(limit: 5, count: 2)
  catalog.begin("a", "in@0")
  expect catalog.begin("a", each("in@-1", "in@0 in@-1", "")) fails :other_names("a")
  catalog.finish("a")
  catalog.finish("a")
  expect catalog.begin("a", "in@0") fails :job_ended("a", :finished)
  expect catalog.abandon("a") fails :job_ended("a", :finished)
}

fn Catalog.reads(edit self, job: Name, step: Text, reference: Str) -> Text {
  spaced(@read(job, step, parse_reference(reference)))
}

fn Catalog.writes(edit self, job: Name, step: Text, reference: Str) {
  @write(job, step, parse_reference(reference), content(0))
}

test "a later step reads an earlier one's output, once that is sealed" {
  var catalog = with_inputs(limit: 1, count: 1)
  catalog.begin("j", "in@0 in@+1 in@+2")
  catalog.writes("j", "a", "in@+1")
  expect catalog.reads("j", "b", "in@+1") fails :not_sealed(_)
  _ = catalog.seal("j", "a")
  catalog.writes("j", "b", "in@+2")
  _ = catalog.seal("j", "b")
  expect catalog.reads("j", "c", "in@+1") == "in#2v1"
  expect catalog.reads("j", "c", "in@0") == "in#1v1"
  expect catalog.finish("j") fails :step_open("c")
  _ = catalog.seal("j", "c")
  catalog.finish("j")
  expect catalog.stored_names() == "in#3v1"
}

test "a step writes only a new generation that no other step has written" {
  var catalog = with_inputs(limit: 2, count: 2)
  catalog.begin("j", "in@0 in@+1")
  expect catalog.writes("j", "a", "in@0") fails :immutable(_)
  expect catalog.writes("j", "a", each("in@-1", "in@+2", "in#3")) fails :not_pinned(_)
  expect catalog.seal("j", "a") fails :empty_step("a")
  catalog.writes("j", "a", "in@+1")
  expect catalog.writes("j", "b", "in@+1") fails :other_writer(_, "a")
  outputs = catalog.seal("j", "a")
  expect catalog.seal("j", "a") == outputs
  expect catalog.writes("j", "b", "in@+1") fails :immutable(_)
  expect catalog.reads("j", "a", "in@0") fails :step_sealed("a")
}

test "the highest number is current, whichever was sealed last" {
  var catalog = with_inputs(limit: 2, count: 1)
  catalog.begin("j", "in@+1")
  _ = catalog.put("in", content(7))
  catalog.writes("j", "a", "in@+1")
  _ = catalog.seal("j", "a")
  expect (catalog.meaning("in@0"), catalog.meaning("in@-1")) == ("in#3v1", "in#2v1")
}

test "an output that is past its limit when it's sealed stays until its job ends" {
  var catalog = with_inputs(limit: 1, count: 1)
  catalog.begin("j", "in@+1")
  _ = catalog.put("in", content(7))
  catalog.writes("j", "a", "in@+1")
  _ = catalog.seal("j", "a")
  expect catalog.meaning("in@0") == "in#3v1"
  expect catalog.reads("j", "b", "in@+1") == "in#2v1"
  catalog.abandon("j")
  expect catalog.stored_names() == "in#3v1"
}

test "a generation that is sealed late takes a free place, behind newer ones that are gone" {
  var catalog = with_inputs(limit: 1, count: 0)
  catalog.begin("j", "in@+1")
  for size in 0..2 { _ = catalog.put("in", content(size)) }
  catalog.set_limit("in", 3)
  catalog.writes("j", "a", "in@+1")
  _ = catalog.seal("j", "a")
  expect (catalog.meaning("in@0"), catalog.meaning("in@-1")) == ("in#3v1", "in#1v1")
}

test "a group has to be defined before it's used" {
  var catalog = with_inputs(limit: 1, count: 1)
  expect catalog.set_limit("out", 1) fails :unknown_group("out")
  expect catalog.begin("j", each("out@0", "out@+1")) fails :unknown_group("out")
}

test "a job may update a group once the other job's generation is sealed" {
  var catalog = with_inputs(limit: 5, count: 1)
  catalog.begin("a", "in@0 in@+1")
  catalog.writes("a", "s", "in@+1")
  _ = catalog.seal("a", "s")
  catalog.begin("b", "in@0 in@+1")
  expect catalog.pinned("b") == "in#2v1 in#3v1"
}

test "a rerun and an ordinary job can't restart each other" {
  var catalog = with_inputs(limit: 1, count: 1)
  catalog.begin("night", "in@0")
  _ = catalog.mark_bad(parse_reference("in@0"))
  expect catalog.start_rerun("night", allows_blocked: false) fails :other_names("night")
  catalog.start_rerun("fix", allows_blocked: false)
  expect catalog.begin("fix", each("in@0", "in#1")) fails :other_names("fix")
}

test "in a rerun, a name for the bad version means its correction" {
  var catalog = with_inputs(limit: 1, count: 1)
  catalog.begin("j", "in#1v1")
  _ = catalog.reads("j", "s", "in#1v1")
  _ = catalog.seal("j", "s")
  _ = catalog.mark_bad(parse_reference("in@0"))
  catalog.start_rerun("fix", allows_blocked: false)
  catalog.writes("fix", "in#1", "in#1")
  _ = catalog.seal("fix", "in#1")
  expect catalog.reads("fix", "j/s", each("in#1v1", "in#1", "in#1v2")) == "in#1v2"
  expect catalog.reads("j", "t", "in#1v1") == "in#1v1"
}

test "@all goes by number, whichever was sealed last, and passes over an unused one" {
  var catalog = with_inputs(limit: 5, count: 1)
  catalog.begin("j", "in@+1 in@+2")
  _ = catalog.put("in", content(7))
  catalog.writes("j", "a", "in@+2")
  _ = catalog.seal("j", "a")
  catalog.begin("month", "in@all")
  expect catalog.pinned("month") == "in#1v1 in#3v1 in#4v1"
  expect catalog.begin("update", "in@all in@+1") fails :update_pending("in", "j")
}

// Starts a rerun for a bad generation, and writes its correction without sealing it.
fn Catalog.begin_correction(edit self, job: Name, generation: Text) {
  _ = @mark_bad(parse_reference(generation))
  @start_rerun(job, allows_blocked: false)
  @writes(job, generation, generation)
}

test "in a rerun, @all is read whole or not at all" {
  var catalog = with_inputs(limit: 2, count: 2)
  catalog.begin("j", "in@all in@0")
  for (step, reference) in [("whole", "in@all"), ("part", "in@0")] {
    _ = catalog.reads("j", step, reference)
    _ = catalog.seal("j", step)
  }

  catalog.begin_correction("fix", "in#2")
  expect catalog.reads("fix", "j/whole", "in@all") fails :not_sealed(_)
  _ = catalog.seal("fix", "in#2")
  expect catalog.reads("fix", "j/part", "in@all") fails :not_in_step(_, "j/part")
  expect catalog.job("fix").drafts.is_empty()
  expect catalog.reads("fix", "j/whole", "in@all") == "in#1v1 in#2v2"
  expect catalog.reads("j", "later", "in@all") == "in#1v1 in#2v1"
}

test "in a rerun, @all isn't changed by what else the step read from the group" {
  var catalog = with_inputs(limit: 3, count: 3)
  catalog.begin("holder", "in@all")
  catalog.set_limit("in", 2)
  catalog.begin_correction("early", "in#3")
  _ = catalog.seal("early", "in#3")
  catalog.finish("early")

  references = "in#3v1 in#1 in@all"
  catalog.begin("j", references)
  for reference in references.words() { _ = catalog.reads("j", "s", reference) }
  _ = catalog.seal("j", "s")
  catalog.start_rerun("fix", allows_blocked: false)
  expect catalog.reads("fix", "j/s", "in@all") == "in#2v1 in#3v2"
}
