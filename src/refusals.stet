// The reasons for which the catalog turns a command down. A refused command changes nothing.
import ./jobs { State }
import ./names { FileName, Name, Reference }

pub type Refusal =
  | unknown_group(Name)
  | group_exists(Name)
  | unknown_file(Reference)
  | rolled_off(FileName)
  | unknown_job(Name)
  | job_ended(Name, State)
  | other_names(Name)
  | skips_generation(Reference)
  | update_pending(group: Name, job: Name)

pub fn Refusal.message(self) -> Text {
  match self {
    :unknown_group(group) => "there is no group {group}"
    :group_exists(group) => "the group {group} already exists"
    :unknown_file(reference) => "{reference} doesn't exist"
    :rolled_off(file) => "{file} has rolled off"
    :unknown_job(job) => "there is no job {job}"
    :job_ended(job, state) => "the job {job} is already {state.name}"
    :other_names(job) => "the job {job} was started with other names"
    :skips_generation(reference) => "{reference} would skip a generation"
    :update_pending(group, job) => "the job {job} has still to seal a generation of {group}"
  }
}
