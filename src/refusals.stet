// The reasons for which the catalog turns a command down. A refused command changes nothing.
import ./names { FileName, Name, Reference }

pub type Refusal =
  | unknown_group(Name)
  | group_exists(Name)
  | unknown_file(Reference)
  | rolled_off(FileName)

pub fn Refusal.message(self) -> Text {
  match self {
    :unknown_group(group) => "there is no group {group}"
    :group_exists(group) => "the group {group} already exists"
    :unknown_file(reference) => "{reference} doesn't exist"
    :rolled_off(file) => "{file} has rolled off"
  }
}
