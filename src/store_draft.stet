// Adding parts to a store, and building a new one in memory.
part of store

// Small parts are gathered into writes of about this size.
const write_bytes = 512 << 10

// A part with its checksum, which any thread can work out.
pub type Sealed { pub readonly bytes: List<u8>, checksum: u32 }

pub fn Sealed.of(take bytes: List<u8>) -> Sealed {
  Sealed { checksum: crc.crc32c(0, bytes), bytes }
}

// `pending` has the parts that go after the first `written` bytes of the file.
pub type Draft { table: Table = Table {}, written: Int = header_size, pending: List<List<u8>> = [] }

pub fn Draft.add(edit self, take part: Sealed) -> Part {
  Sealed { bytes, checksum } = take part
  @table.sizes.push(bytes.size)
  @table.checksums.push(checksum)
  @pending.push(bytes)
  @table.sizes.size - 1
}

pub fn Draft.has_pending(self) -> Bool { not @pending.is_empty() }

// Adds the table, and returns the header that points to it.
fn Draft.finish(edit self) -> List<u8> {
  if @table.first_count == 0 { @table.first_count = @table.sizes.size }
  encoded = bytes.encode(@table)
  start = header_size + @table.sizes.sum()
  header = header_for(u64(start), u64(encoded.size), crc.crc32c(0, encoded))
  @pending.push(encoded)
  header
}

type Pending { at: Int, parts: List<List<u8>> }

fn Draft.take_pending(edit self) -> Pending {
  pending = Pending { at: @written, parts: @pending.take() }
  @written += pending.parts.sum(part => part.size)
  pending
}

inline fn Pending.write<E>(self, write_at: fn(Int, [u8]) fails E) {
  var buffer = List<u8>(), at = @at
  for k, part in @parts {
    buffer.extend(part)
    if buffer.size >= write_bytes or k == @parts.size - 1 {
      write_at(at, buffer)
      at += buffer.size
      buffer.clear()
    }
  }
}

// Makes a store in memory. `step` adds some parts each time that it's called, and returns false
// once it has added the root.
pub fn build_image<S: Owned>(edit state: S, step: fn(edit S, edit Draft) -> Bool) -> List<u8> {
  var draft = Draft {}, image = List<u8>.filled(header_size, 0)
  while step(edit state, edit draft) {
    draft.take_pending().write((_, bytes) => image.extend(bytes))
  }

  header = draft.finish()
  draft.take_pending().write((_, bytes) => image.extend(bytes))
  image[..header_size].copy_from(header)
  image
}
