// Putting a store on the disk, by appending to its file, replacing that, or creating one.
part of store

// Saving failed once the change may have taken effect. After any other failure, it hasn't.
pub data MaybeSaved { cause: io.Error }

// How far a save has got.
type Stage =
  | preparing         // Nothing that it has written is part of the store yet.
  | writing_header    // It has appended its parts, and is making the header point to them.
  | replacing(Stat?)  // It has written a whole file, which is to take that one's name.
  | creating          // It has written a whole file, which is to take a free name.

// Runs a save, which keeps its stage up to date. This is the only place that fails with MaybeSaved.
fn in_stages(location: Location, save: fn(edit Stage) fails io.Error) {
  var stage = Stage.preparing
  save(edit stage) catch cause {
    may_be_saved = match stage {
      :preparing => false

      // Even a part of the header makes the change, since the spare then stands in for it.
      :writing_header => true
      :replacing(before) => may_name_new_file(location, before)

      // If the name was taken, the file that has it is another run's.
      :creating => cause.reason is not :exists and may_name_new_file(location, none)
    }

    if may_be_saved { fail MaybeSaved { cause } }
    fail cause
  }
}

// A failure doesn't say whether it came before the new file got its name, so this looks.
fn may_name_new_file(location: Location, before: Stat?) -> Bool {
  now = io.stat(location.path) catch _ { return true }
  now is some(file) and not (before is some(was) and file.is_same_file(was))
}

// Makes the store durable, with the parts that were added, of which the last is the new root.
// Its source, or the one that it replaces, has to be the file that `open_to_change` returned.
pub fn Store.commit(take self, location: Location) {
  Store { source, header, draft, replaced, .. } = take self
  var change = draft, new_header = header
  if change.has_pending() { new_header = change.finish() }
  var pending = change.take_pending()
  match take source {
    :image(image) => {
      var whole = image
      whole.truncate(pending.at)
      pending.write((_, bytes) => whole.extend(bytes))
      whole[..header_size].copy_from(new_header)
      replace_file(location, whole)

      // Other commands have to wait until now.
      _ = take replaced
    }
    :file(file) => in_stages(location, (edit stage) => {
      // The last run may have been stopped before its header was whole, or its work durable.
      if file.size() > pending.at {
        file.write_at(0, header)
        file.sync()
        file.resize(pending.at)
      }

      io.sync_parent(file_details.resolve_link(location.path))
      if pending.parts.is_empty() { return file.sync() }
      pending.parts.push(new_header)
      pending.write((at, bytes) => file.write_at(at, bytes))
      file.sync()

      stage = :writing_header
      file.write_at(0, new_header)
      file.sync()

      // The change is saved, and a spare that stays does no harm.
      file.resize(change.written) catch _ {}
    })
  }
}

fn replace_file(location: Location, contents: [u8]) {
  before = io.stat(location.path)

  // Where the file can't be replaced, this fails. `io.save` might overwrite it instead.
  in_stages(location, (edit stage) => io.save_with(location.path, add => {
    add(contents)
    stage = :replacing(before)
  }))
}

// Saves a new store under a name that has to be free. `step` is as for `build_image`, and each
// one's parts go to the disk while the next runs.
pub fn save_new<S: Owned>(
  location: Location,
  edit state: S,
  step: pure fn(edit S, edit Draft) -> Bool,
) {
  path = location.path
  var wait = Wait.new(location), has_begun = false
  loop {
    if io.stat_no_follow(path) is not none { fail io.error(path, :exists) }
    in_stages(location, (edit stage) => with_new_file(path, file => {
      has_begun = true
      write_steps(file, edit state, step)
      stage = :creating
    })) catch io.Error(e) {
      // Another run is saving under this name, and may yet fail.
      if e.reason is :busy and not has_begun and tasks.sleep(5ms) is :woke {
        wait.announce_if_due()
        continue
      }

      fail e
    }

    return
  }
}

fn with_new_file(path: Path, fill: fn(FileId) fails FsError) {
  options = file_changes.SaveOptions { mode: 0o666, overwrite: :nothing }
  file_details.with_parent(path, (folder, name) => {
    file_changes.with_uncommitted_file_in(folder, name, options, new => {
      fill(new.file)
      new.commit()
    })
  })
}

fn write_steps<S: Owned>(file: FileId, edit state: S, step: pure fn(edit S, edit Draft) -> Bool) {
  var draft = Draft {}, has_more = step(edit state, edit draft)
  while has_more {
    pending = draft.take_pending()
    (_, has_more) = parallel.both_complete(
      () => {
        pending.write((at, bytes) => write_to(file, at, bytes))
        if Disk.sync(file, false) is :failed(reason) { fail reason }
      },
      () => step(edit state, edit draft),
    )
  }

  header = draft.finish()
  draft.take_pending().write((at, bytes) => write_to(file, at, bytes))
  write_to(file, 0, header)
}

fn write_to(file: FileId, at: Int, bytes: [u8]) {
  if Disk.write_at(file, at, bytes) is :failed(reason) { fail reason }
}
