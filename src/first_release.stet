// Reads a ledger of the first release: a signature, the contents in Stet's binary format, and a
// CRC-32C of both.
part of ledger

data Contents { names: List<u8>, history: List<Packed>, latest: Ratings }

Contents is Bytes { is_saved = true }
Ratings is Bytes

fn Contents.of(file: [u8]) -> Contents {
  end = file.size - 4
  encoded = file.slice(store.signature.size, end) else fail Unreadable.damaged
  if file.le32(end) != crc.crc32c(0, file[..end]) { fail Unreadable.damaged }
  bytes.try_decode<Contents>(encoded) else fail Unreadable.damaged
}

// Each name is followed by a newline.
fn Contents.student_names(self) -> Names {
  var names = Names.new(), rest = @names[..]
  while rest.cut('\n') is (name, some(after)) {
    names.push(name)
    rest = after
  }

  names
}

fn Contents.list(self) -> List<List<u8>> {
  names = @student_names()
  @latest.list(names, names.order())
}

fn Contents.into_image(take self) -> List<u8> {
  names = @student_names()
  records =
    parallel.map(@history, packed => packed.unpack(names.size()) else fail Unreadable.damaged)
  _ = take self
  image_of(records, names)
}
