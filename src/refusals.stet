// The reasons for which the catalog turns a command down. A refused command changes nothing.
import ./jobs { State }
import ./names { FileName, Name, Reference }

pub type Refusal =
  | unknown_group(Name)
  | group_exists(Name)
  | unknown_file(Reference)
  | rolled_off(FileName)
  | unknown_job(Name)
  | job_ended(Name, State)
  | other_names(Name)
  | skips_generation(Reference)
  | update_pending(group: Name, job: Name)
  | not_pinned(Reference)
  | not_sealed(FileName)
  | immutable(FileName)
  | other_writer(FileName, Text)
  | empty_step(Text)
  | step_sealed(Text)
  | step_open(Text)
  | bad_step_name(Text)
  | nothing_to_rerun
  | blocked(step: Text, missing: FileName)
  | rerun_pending(Name)
  | not_planned(Text)
  | not_in_step(Reference, Text)
  | not_read(FileName)
  | not_written(FileName)
  | other_bytes(FileName)
  | no_checksum(FileName)

pub fn Refusal.message(self) -> Text {
  match self {
    :unknown_group(group) => "there is no group {group}"
    :group_exists(group) => "the group {group} already exists"
    :unknown_file(reference) => "{reference} doesn't exist"
    :rolled_off(file) => "{file} has rolled off"
    :unknown_job(job) => "there is no job {job}"
    :job_ended(job, state) => "the job {job} is already {state.name}"
    :other_names(job) => "the job {job} was started with other names"
    :skips_generation(reference) => "{reference} would skip a generation"
    :update_pending(group, job) => "the job {job} has still to seal a generation of {group}"
    :not_pinned(reference) => "the job wasn't started with the name {reference}"
    :not_sealed(file) => "{file} hasn't been sealed yet"
    :immutable(file) => "{file} is sealed, and can't change"
    :other_writer(file, step) => "{file} is an output of the step {step}"
    :empty_step(step) => "the step {step} has read and written nothing"
    :step_sealed(step) => "the step {step} is already sealed"
    :step_open(step) => "the step {step} isn't sealed"
    :bad_step_name(step) => "{step} can't be the name of a new step"
    :nothing_to_rerun => "there is nothing to rerun"
    :blocked(step, missing) => "{step} can't be rerun, because {missing} is missing"
    :rerun_pending(job) => "the rerun job {job} is unfinished"
    :not_planned(step) => "the job's plan has no step {step}"
    :not_in_step(reference, step) => "{reference} isn't one of the files of {step}"
    :not_read(file) => "the step hasn't read {file}"
    :not_written(file) => "the step hasn't written {file}"
    :other_bytes(file) => "those aren't the bytes of {file}"
    :no_checksum(file) => "{file} rolled off before checksums were kept, so it can't be checked"
  }
}
