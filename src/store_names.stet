// The names that the store gives its own files.
part of store

// The store's own names have just this many lowercase hex digits, as README.md promises.
const content_name_digits = 64
const incoming_name_digits = 32

// Returns the name that some bytes have in files/.
fn content_name(content: Content) -> Text {
  claim is_content_name(result)

  codec.hex(content.sha256)
}

fn new_incoming_name() -> Text {
  claim is_incoming_name(result)

  codec.hex(Random.bytes(incoming_name_digits / 2))
}

fn is_content_name(name: Str) -> Bool { is_hex(name, content_name_digits) }

fn is_incoming_name(name: Str) -> Bool { is_hex(name, incoming_name_digits) }

fn is_hex(name: Str, digits: Int) -> Bool {
  name.size == digits and name.bytes.all(byte => byte is '0'..='9' | 'a'..='f')
}

fn incoming_file_path(dir: Dir, name: Str) -> Text { "{dir.incoming_path}/{name}" }
