// Reads a ledger of the first release: a signature, the contents in Stet's binary format, and a
// CRC-32C of both.
part of ledger

data Contents { names: List<u8>, history: List<Packed>, latest: Ratings }

// Every student's rating, and how many contests it comes from.
pub type Ratings { values: List<Rating> = [], contest_counts: List<u32> = [] }
  where values.size == contest_counts.size

Contents is Bytes { is_saved = true }
Ratings is Bytes

fn Contents.of(file: [u8]) -> Contents {
  end = file.size - 4
  encoded = file.slice(store.signature.size, end) else fail Unreadable.damaged
  if file.le32(end) != crc.crc32c(0, file[..end]) { fail Unreadable.damaged }
  bytes.try_decode<Contents>(encoded) else fail Unreadable.damaged
}

// Each name is followed by a newline.
fn Contents.student_names(self) -> Names {
  var names = Names.new(), rest = @names[..]
  while rest.cut('\n') is (name, some(after)) {
    names.push(name)
    rest = after
  }

  names
}

fn Contents.list(self) -> List<List<u8>> {
  names = @student_names()
  if names.size() != @latest.values.size { fail Unreadable.damaged }
  standings = List.filled_by(names.size(), k => Standing {
    rating: @latest.values[k],
    contest_count: @latest.contest_counts[k],
  })

  list_of(names, names.order(), standings)
}

fn Contents.into_image(take self) -> List<u8> {
  names = @student_names()
  records =
    parallel.map(@history, packed => packed.unpack(names.size()) else fail Unreadable.damaged)
  _ = take self
  image_of(records, names, Disqualifications.new())
}
