// A ledger as a file: a signature, the contents in Stet's binary format, and a CRC-32C of both.
part of ledger

const signature = "ratings ledger\n"

data Contents { names: List<u8>, history: List<Packed>, latest: Ratings }

Contents is Bytes { is_saved = true }
Ratings is Bytes

pub fn Ledger.into_file(take self) -> List<u8> {
  Ledger { roster, history, latest } = take self
  var names = List<u8>(), file = copy signature.bytes
  for student in 0..roster.size() {
    names.extend(roster.names.name(student))
    names.push('\n')
  }

  file.reserve(names.size + history.sum(contest => contest.entries.size) + 8 * roster.size())
  bytes.encode_to(Contents { names, history, latest }, edit file)
  file.put_le32(crc.crc32c(0, file))
  file
}

pub fn Ledger.from_file(file: [u8], hash_seed: u64) -> Ledger {
  if not file.starts_with(signature) { fail Unreadable.not_a_ledger }
  end = file.size - 4
  encoded = file.slice(signature.size, end) else fail Unreadable.damaged
  if file.le32(end) != crc.crc32c(0, file[..end]) { fail Unreadable.damaged }
  Contents { names, history, latest } =
    bytes.try_decode<Contents>(encoded) else fail Unreadable.damaged
  var roster = Roster.new(hash_seed), list = Names.new()
  for name in names.lines() { list.push(name) }
  _ = roster.enroll(list)
  Ledger { roster, history, latest }
}
