// A file of numbered parts that only grows, so that a correction writes just what it changes.
//
// The file has a header, the parts, and a table of their sizes and checksums. The last part is the
// root, which says what the others are. A change adds parts, a new table and a spare copy of the
// new header, and syncs them. Only then does it overwrite the header, and the spare stands in for
// that if it's torn. So a change happens whole or not at all. Whatever follows the table is left
// from one that was interrupted.
//
// This file opens and reads a store. src/store_draft.stet adds parts to one, and
// src/store_saving.stet writes them to the disk.
part store_draft, store_saving

import bytes { Bytes }
import cores
import crc
import file_changes
import file_details
import io
import parallel
import system { Disk, FileId, FsError, Stat }
import tasks
import ./locations { Location }
import ./waiting { Wait }

pub const signature = "ratings ledger\n"

// The first release's contents can't start with this.
const layout: [u8; 5] = [0xff, 'v', '2', '\n', 0]

// The signature and the layout, the table's start, size and checksum, and a checksum of all that.
pub const header_size = 44

// A thread reads about this much at a time, and parts that are smaller than the second are read
// together with their neighbors.
const job_bytes = 128 << 10
const small_part = 8 << 10

pub table Unreadable | message: Str {
  not_a_ledger       | "that file isn't a ledger"
  damaged            | "the ledger is damaged"
}

pub type Part = Size

// The parts follow each other with no gaps. The file had `first_count` when it was written whole.
data Table { sizes: List<Size> = [], checksums: List<u32> = [], first_count: Size = 0 }

Table is Bytes { is_saved = true }

// An open file, or all of a file's bytes.
pub type Source = file(io.File) | image(List<u8>)

pub type Store {
  source: Source,
  starts: List<Int>,  // of each part, and then of the table
  is_checked: List<Bool>,
  header: List<u8>,
  pub draft: Draft,  // what a change has added

  // The file that a store in memory will replace, which is kept for its lock.
  replaced: Source? = none,
}

// Waits for a change that's under way. The caller can `unlock` once it has read the header, since
// no part is ever altered.
pub fn open_to_read(location: Location) -> Source {
  path = location.path
  if io.stat(path) is not some(Stat { kind: :file, .. }) { return :image(io.read(path)) }
  :file(open_locked(location, :read))
}

// Waits for other changes. The location has to have passed `locations.check_own_path`.
pub fn open_to_change(location: Location) -> io.File { open_locked(location, :change) }

type Purpose = read | change

// The change that it waits for may replace the file, and then it starts again with the new one.
fn open_locked(location: Location, purpose: Purpose) -> io.File {
  path = location.path
  var wait = Wait.new(location)
  loop {
    file = if purpose is :read { io.open(path) } else { io.open_to_write(path, create: false) }
    if file.stat().kind is not :file { fail file.error(:invalid) }
    wait.for_lock(file, shared: purpose is :read)
    if io.stat(path) is some(named) and named.is_same_file(file.stat()) { return file }
  }
}

pub fn Source.is_first_release(self) -> Bool {
  top = @read(0, min(@size(), signature.size + layout.size))
  rest = top.strip_prefix(signature) else fail Unreadable.not_a_ledger
  rest != layout[..]
}

pub fn Source.read_all(self) -> List<u8> { @read(0, @size()) }

fn Source.size(self) -> Size {
  match self {
    :file(file) => file.size()
    :image(image) => image.size
  }
}

fn Source.read(self, at: Int, size: Int) -> List<u8> {
  match self {
    :file(file) => file.read_exact(at, size) else fail Unreadable.damaged
    :image(image) => image.slice(at, at + size) else fail Unreadable.damaged
  }
}

fn Source.read_into(self, at: Int, edit bytes: [u8]) {
  match self {
    :file(file) => if file.read_at(at, edit bytes) < bytes.size { fail Unreadable.damaged }
    :image(image) => bytes.copy_from(image[at..at + bytes.size])
  }
}

pub fn Store.of(take source: Source) -> Store {
  header = source.header()
  (start, size) = (header.load_le64(20), header.load_le64(28))
  if start > u64(source.size()) or size > u64(source.size()) - start { fail Unreadable.damaged }

  encoded = source.read(Int(start), Int(size))
  if crc.crc32c(0, encoded) != header.load_le32(36) { fail Unreadable.damaged }
  var table = bytes.try_decode<Table>(encoded) else fail Unreadable.damaged
  count = table.sizes.size
  if table.checksums.size != count or not (0 < table.first_count <= count) {
    fail Unreadable.damaged
  }

  var starts: List<Int> = [header_size], end = header_size
  for part_size in table.sizes {
    end += part_size
    if end > Int(start) { fail Unreadable.damaged }
    starts.push(end)
  }

  if end != Int(start) { fail Unreadable.damaged }

  // Once there's a newer table, this one is a part that nothing refers to.
  table.sizes.push(encoded.size)
  table.checksums.push(header.load_le32(36))
  draft = Draft { table, written: end + encoded.size }
  Store { source, starts, is_checked: List.filled(count, false), header, draft }
}

// Takes an image that was just built from that source, and so can be neither damaged nor worn.
pub fn Store.replacing(take source: Source, take image: List<u8>) -> Store {
  var store = Store.of(:image(image))
  store.is_checked.fill(true)
  store.replaced = source
  store
}

fn Source.header(self) -> List<u8> {
  header = @read(0, header_size)
  if is_header(header) { return header }
  at = @size() - header_size
  spare = @read(at, header_size)
  if is_header(spare) and spare.load_le64(20) +% spare.load_le64(28) == u64(at) { return spare }
  fail Unreadable.damaged
}

fn is_header(bytes: [u8]) -> Bool {
  bytes == header_for(bytes.load_le64(20), bytes.load_le64(28), bytes.load_le32(36))
}

fn header_for(table_start: u64, table_size: u64, table_checksum: u32) -> List<u8> {
  var header = concat([signature, layout])
  header.put_le64(table_start)
  header.put_le64(table_size)
  header.put_le32(table_checksum)
  header.put_le32(crc.crc32c(0, header))
  header
}

pub fn Store.into_source(take self) -> Source { take @source }

// Lets changes go ahead, for a store that was opened to read.
pub fn Store.unlock(edit self) {
  if @source is :file(file) { file.unlock() }
  @replaced = none
}

pub fn Store.root(self) -> Part { @is_checked.size - 1 }

// It may be a part that a change has added.
pub fn Store.size_of(self, part: Part) -> Int {
  @draft.table.sizes.get(part) else fail Unreadable.damaged
}

// Whether the file should be written afresh. That's so if changes have made it half as large again,
// or if it has another name, as a backup may, that's expected to keep the old contents.
pub fn Store.is_worn(self) -> Bool {
  if @replaced is not none { return false }
  first_size = @starts[@draft.table.first_count]
  @draft.written > first_size + first_size / 2
    or (@source is :file(file) and file_details.metadata_of(file).links > 1)
}

// Returns the parts' bytes, once their checksums have been checked. It reads them on all cores.
pub fn Store.read(edit self, parts: [Part]) -> List<List<u8>> {
  sorted = @mark_checked(parts)
  var found = List<List<u8>>()
  for some_found in take cores.map(@jobs(sorted, job_bytes), job => @read_job(job)) {
    found.append(some_found)
  }

  in_order_of(parts, found)
}

// The same, for parts that may include those that a change has added.
pub fn Store.read_with_draft(edit self, parts: [Part]) -> List<List<u8>> {
  first_added = @draft.table.sizes.size - @draft.pending.size
  var saved = @read(parts.filter(part => part < first_added)), done = 0
  parts.map(part => {
    if part >= first_added { return copy @draft.pending[part - first_added] }
    done += 1
    saved[done - 1].take()
  })
}

// The same as `read`, on this thread alone.
pub fn Store.read_here(edit self, parts: [Part]) -> List<List<u8>> {
  sorted = @mark_checked(parts)
  in_order_of(parts, @read_job(sorted))
}

// Returns the parts in order. If one then turns out to be damaged, the whole command fails.
fn Store.mark_checked(edit self, parts: [Part]) -> List<Part> {
  for part in parts {
    edit is_checked = @is_checked.get(part) else fail Unreadable.damaged
    is_checked = true
  }

  parts.sorted()
}

// Takes the bytes of the parts, sorted by their numbers.
fn in_order_of(parts: [Part], take sorted: List<List<u8>>) -> List<List<u8>> {
  var found = List<List<u8>>.filled(parts.size, [])
  for k, index in parts.sorted_indexes((a, b) => a < b) { found[index] = sorted[k].take() }
  found
}

// Cuts the parts into groups of about that many bytes.
fn Store.jobs(self, parts: [Part], wanted: Int) -> List<[Part]> {
  from parts

  var jobs = List<[Part]>(), first = 0, size = 0
  for k, part in parts {
    size += @starts[part + 1] - @starts[part]
    if size >= wanted or k == parts.size - 1 {
      jobs.push(parts[first..k + 1])
      (first, size) = (k + 1, 0)
    }
  }

  jobs
}

// Checks every part that hasn't been read, so that damage anywhere in the file is noticed.
pub fn Store.check_rest(edit self) {
  rest = List.filled_by(@is_checked.size, part => Part(part)).filter(part => not @is_checked[part])
  _ = cores.map(@jobs(rest, 8 * job_bytes), job => @check_job(job))
  @is_checked.fill(true)
}

// The file goes through a buffer that stays in the cache.
fn Store.check_job(self, parts: [Part]) {
  end = @starts[parts[parts.size - 1] + 1]
  var buffer = List<u8>.filled(min(job_bytes, end - @starts[parts[0]]), 0), held = (0, 0)
  for part in parts {
    var at = @starts[part], checksum: u32 = 0
    while at < @starts[part + 1] {
      if at >= held.1 {
        held = (at, min(at + buffer.size, end))
        @source.read_into(at, edit buffer[..held.1 - at])
      }

      upto = min(held.1, @starts[part + 1])
      (checksum, at) = (crc.crc32c(checksum, buffer[at - held.0..upto - held.0]), upto)
    }

    if checksum != @draft.table.checksums[part] { fail Unreadable.damaged }
  }
}

fn Store.read_job(self, parts: [Part]) -> List<List<u8>> {
  var found = List<List<u8>>(), first = 0
  while first < parts.size {
    // It's quicker to copy a small part out of a larger read, and to skip a small gap.
    var last = first
    while last + 1 < parts.size
        and @starts[parts[last + 1]] - @starts[parts[last] + 1] < small_part
        and max(@size_of(parts[last]), @size_of(parts[last + 1])) < small_part {
      last += 1
    }

    start = @starts[parts[first]]
    chunk = @source.read(start, @starts[parts[last] + 1] - start)
    for part in parts[first..last + 1] {
      bytes = chunk[@starts[part] - start..@starts[part + 1] - start]
      if crc.crc32c(0, bytes) != @draft.table.checksums[part] { fail Unreadable.damaged }
      if last > first { found.push(bytes) }
    }

    if last == first { found.push(chunk) }
    first = last + 1
  }

  found
}
