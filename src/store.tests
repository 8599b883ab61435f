import system { FakeDisk }

with Fs, Disk, FileInfo, FileControl = FakeDisk.new()

fn location() -> Location { Location { path: "S", as_given: "S" } }

// Some are large enough to be read by themselves.
fn part_of(drawn: u8) -> List<u8> {
  List.filled(if drawn % 8 == 0 { 100 * Int(drawn) } else { drawn % 8 - 1 }, drawn)
}

fn save_parts(parts: [List<u8>]) {
  var saved = 0
  save_new(location(), edit saved, (edit count, edit draft) => {
    _ = draft.add(Sealed.of(parts[count]))
    count += 1
    count < parts.size
  })
}

fn append_part(part: [u8]) -> Part {
  var store = Store.of(:file(open_to_change(location())))
  number = store.draft.add(Sealed.of(part))
  store.commit(location())
  number
}

test "parts read back in any order, after any changes" (
  first: List<u8>,
  later: List<u8>,
  picks: List<u8>,
) {
  parts = (first + [1]).map(part_of)
  save_parts(parts)
  var known = List.filled_by(parts.size, k => (Part(k), copy parts[k]))
  for drawn in later.first_items(4) { known.push((append_part(part_of(drawn)), part_of(drawn))) }

  var store = Store.of(open_to_read(location()))
  picked = picks.map(pick => known[Int(pick) % known.size])
  expect store.read(picked.map(it => it.0)) == picked.map(it => copy it.1)
  expect store.root() == known[known.size - 1].0
  store.check_rest()
}

fn checked(image: [u8]) {
  source = Source.image(image)
  if source.is_first_release() { fail Unreadable.damaged }
  var store = Store.of(source)
  store.check_rest()
}

test "damage is noticed at every byte, and so is a cut" {
  save_parts([[1, 2], [], [3]])
  _ = append_part([4, 5])
  _ = append_part([6])
  whole = io.read("S")
  checked(whole + [7, 7])
  for at in 0..whole.size {
    var flipped = copy whole
    flipped[at] ^= 4
    reason: Unreadable = if at < signature.size { :not_a_ledger } else { :damaged }
    expect refusal(flipped) == reason and refusal(whole[..at]) == reason
  }
}

test "a header that's torn anywhere is made good by the spare" {
  save_parts([[1, 2]])
  old_header = io.read("S")[..header_size].list()
  part = append_part([4, 5])
  whole = io.read("S")
  cut = each(signature.size + layout.size + 1..header_size)
  io.save("S", concat([
    whole[..cut],
    old_header[cut..],
    whole[header_size..],
    whole[..header_size],
  ]))
  _ = append_part([6])
  var store = Store.of(open_to_read(location()))
  expect store.read([part, store.root()]) == [[4, 5], [6]]
  store.check_rest()
}

fn refusal(image: [u8]) -> Unreadable? {
  checked(image) catch Unreadable(why) { return why }
  none
}
