// A wait for other commands to finish with a ledger, which is announced once if it's long.
import io
import system
import ./locations { Location }

pub type Wait { name: Text, announce_at: MonotonicTime? }

pub fn Wait.new(location: Location) -> Wait {
  Wait { name: location.as_given, announce_at: Clock.monotonic() + 10s }
}

pub fn Wait.announce_if_due(edit self) {
  if @announce_at is some(time) and Clock.monotonic() >= time {
    @announce_at = none
    Log.line(system.unquoted_line("waiting for another command to finish with {@name}"))
  }
}

// Each try has a limit, since a lock with none logs advice of its own, to end the run that has it.
pub fn Wait.for_lock(edit self, file: io.File, shared: Bool) {
  loop {
    limit = if @announce_at is some(time) { max(time - Clock.monotonic(), 0s) } else { 1h }
    file.lock(wait: limit, shared: shared) catch io.Error { reason: :busy, .. } {
      @announce_if_due()
      continue
    }

    return
  }
}
