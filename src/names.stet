// The names of groups, generations and files, and how people write them.
import bytes { Bytes }

// The name of a group, a job or a step.
pub type Name = Text where is_name(it), "a name has only letters, digits, '.', '_', '-' and '$'"

// Generations and versions are counted from 1.
pub type Number = Int where it >= 1

// Written as `trades#3`.
pub data Generation { group: Name, number: Number }

// One immutable file, written as `trades#3v1`. A rerun makes the next version of a generation.
pub data FileName { generation: Generation, version: Number }

// Identifies a file's bytes, which the store keeps.
pub data Content { size: Size, sha256: [u8; 32] }

// What a job or an operator calls a file, or all of a group's.
pub data Reference { group: Name, selector: Selector }

pub type Selector =
  | back(Size)             // `trades@0` is the current generation, and `trades@-1` the previous
  | ahead(Number)          // `trades@+1` is the next one
  | numbered(Number)       // `trades#3` is the latest version of that generation
  | exact(Number, Number)  // `trades#3v1`
  | all                    // `trades@all` is each generation that has a relative name, oldest first

pub Generation is Bytes
pub FileName is Bytes
pub Reference is Bytes

pub data BadReference { text: Text }
pub data NotOneFile { reference: Reference }

const name_bytes =
  ascii_set_where(c => c is 'a'..='z' | 'A'..='Z' | '0'..='9' | '.' | '_' | '-' | '$')

pub fn is_name(text: Str) -> Bool {
  not text.is_empty() and text.bytes.all(byte => name_bytes.has(byte))
}

pub Generation is Shown {
  fn text(self) -> Text { "{@group}#{@number}" }
}

pub FileName is Shown {
  fn text(self) -> Text { "{@generation}v{@version}" }
}

pub Reference is Shown {
  fn text(self) -> Text {
    match @selector {
      :back(0) => "{@group}@0"
      :back(count) => "{@group}@-{count}"
      :ahead(count) => "{@group}@+{count}"
      :numbered(number) => "{@group}#{number}"
      :exact(number, version) => "{@group}#{number}v{version}"
      :all => "{@group}@all"
    }
  }
}

pub fn Generation.reference(self) -> Reference {
  Reference { group: @group, selector: :numbered(@number) }
}

pub fn FileName.reference(self) -> Reference {
  Reference { group: @generation.group, selector: :exact(@generation.number, @version) }
}

pub fn parse_reference(text: Str) -> Reference {
  try_reference(text) else fail BadReference { text }
}

// Reads a reference for a command that works on just one file or generation.
pub fn parse_single(text: Str) -> Reference {
  reference = parse_reference(text)
  if reference.selector is :all { fail NotOneFile { reference } }
  reference
}

fn try_reference(text: Str) -> Reference? {
  if text.cut('@') is (group, some(offset)) {
    return Reference { group: try Name.of(group), selector: try parse_offset(offset) }
  }

  (group, some(rest)) = text.cut('#') else return none
  Reference { group: try Name.of(group), selector: try parse_numbered(rest) }
}

fn parse_offset(text: Str) -> Selector? {
  if text == "0" { return :back(0) }
  if text == "all" { return :all }
  if text.strip_prefix("+") is some(digits) { return :ahead(try parse_number(digits)) }
  :back(try Size.of(try parse_number(try text.strip_prefix("-"))))
}

fn parse_numbered(text: Str) -> Selector? {
  match text.cut('v') {
    (number, none) => :numbered(try parse_number(number))
    (number, some(version)) => :exact(try parse_number(number), try parse_number(version))
  }
}

fn parse_number(digits: Str) -> Number? { Number.of(try digits.parse_digits(10)) }
