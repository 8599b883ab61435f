import io
import random
import sim
import system { FakeDisk }
import ./model { Few, OldNames, PlainContest, PlainLedger, Replayed, Sketch, Sketches }
import ./roster { Roster }

with Fs, Disk, FileInfo, FileControl = FakeDisk.new()

fn location() -> Location { Location { path: "L", as_given: "L" } }

fn standings_of(plain: [PlainContest]) -> Standings {
  var roster = Roster.new(0)
  contests = plain.map(contest => {
    students = roster.enroll(Names.of(contest.lines.map(line => copy line.1)))
    date = Date.of(2024, 1, contest.day) else panic("it's in January")
    Contest.of_columns(contest.name, date, contest.lines.map(line => u32(line.0)), students)
  })

  Standings { contests, names: roster.into_names() }
}

// What the ledger L should hold, and the model's replay of that.
data Expected { contests: List<PlainContest>, replayed: Replayed }

// Saves a ledger of these contests as L.
fn saved(contests: [PlainContest]) -> Expected {
  listed = rate_and_save(standings_of(contests), location())
  replayed = model.replayed(contests)
  expect listed.flatten().utf8_lossy() == replayed.ratings_text()
  check_rounds()
  Expected { contests, replayed }
}

const anything = Allowed { add: true, drop: true }

// Also returns the lines that --entries would print.
fn corrected<E>(change: fn(edit Ledger) -> Report fails E) -> (Report, Text) {
  var ledger = Ledger.open_to_change(location()), printed = List<u8>()
  earlier = ledger.snapshot()
  found = change(edit ledger)
  entries = ledger.entries_since(earlier)
  ledger.save(location())
  entries.write(text => printed.extend(text))
  (found, printed.utf8_lossy())
}

// Corrects the ledger and the plain list of contests, and compares all that comes of it. Returns
// how many contests were computed.
fn check_correction(edit plain: Expected, corrections: [PlainContest]) -> Int {
  printed = corrected((edit ledger) => ledger.correct(standings_of(corrections), anything))
  check_result(edit plain, printed, model.corrected(plain.contests, corrections))
}

fn check_rename(edit plain: Expected, name: Text, new_name: Text) -> Int {
  printed = corrected((edit ledger) => ledger.rename(name, new_name))
  var renamed = PlainLedger { contests: plain.contests }
  renamed.rename(name, new_name)
  check_result(edit plain, printed, renamed.contests, Map.of_pairs([(new_name, name)]))
}

fn check_result(
  edit plain: Expected,
  printed: (Report, Text),
  take contests: List<PlainContest>,
  old_names: OldNames = Map(),
) -> Int {
  (found, entries) = printed
  replayed = model.replayed(contests)
  expect list(location()).flatten().utf8_lossy() == replayed.ratings_text()
  expect found.changes.utf8_lossy() == model.changes_text(plain.replayed, replayed)
  expect results_text() == model.lines_text(replayed.lines)
  expect entries == model.entries_text(plain.replayed.lines, replayed.lines, contests)
  expect found.computed == model.affected_count(plain.replayed, replayed, old_names)
  check_rounds()
  plain = Expected { contests, replayed }
  found.computed
}

fn results_text() -> Text {
  var printed = List<u8>()
  results(location(), none, text => printed.extend(text))
  printed.utf8_lossy()
}

fn opened() -> Ledger { Ledger.of(Store.of(store.open_to_read(location()))) }

// The next correction will run a saved round's contests side by side, so each student's contests
// have to be in rising rounds. A wrong round may not change any rating until much later.
fn check_rounds() {
  var ledger = opened(), last_round = List.filled(ledger.directory.size, -1)
  history = copy ledger.catalog.history
  expect history.map(slot => order(slot.date, slot.name)).is_sorted()
  expect Set.of(history.map(slot => slot.name[..])).size == history.size
  for index, sheet in ledger.sheets(ledger.all()) {
    for student in sheet.entrants(last_round.size) {
      expect last_round[student] < history[index].round
      last_round[student] = history[index].round
    }
  }
}

// Freshly drawn standings seldom resemble the old ones, so the other steps keep most of a contest.
type Move = replace(Sketches) | move(Few, Few) | relist(Few) | drop_line(Few)
type Steps = List<Move> where it.size <= 8

test "corrections give a full replay's ratings, and compute just what's affected" (
  start: Sketches,
  steps: Steps,
) {
  var plain = saved([])
  _ = check_correction(edit plain, model.contests_of(start))
  for step in steps {
    corrections: List<PlainContest> = match step {
      :replace(sketches) => model.contests_of(sketches)
      :move(which, day) => one_of(plain.contests, which).map(known => PlainContest { ..known, day })
      :relist(which) => one_of(plain.contests, which).map(known => {
        PlainContest { ..known, lines: known.lines.reversed().map(line => (3 * line.0, line.1)) }
      })
      :drop_line(which) => one_of(plain.contests, which).map(known => {
        PlainContest { ..known, lines: known.lines.first_items(max(known.lines.size - 1, 0)) }
      })
    }

    _ = check_correction(edit plain, corrections)
  }
}

fn one_of(contests: [PlainContest], which: Few) -> List<PlainContest> {
  if contests.is_empty() { [] } else { [contests[which % contests.size]] }
}

fn duel(name: Str, day: Int, winner: Str, loser: Str) -> PlainContest {
  PlainContest { name, day, lines: [(1, winner), (2, loser)] }
}

test "a change spreads through shared students, and no further" {
  var plain = saved([])
  history = [
    duel("a", 1, "p", "q"),
    duel("b", 2, "q", "r"),
    duel("c", 3, "r", "s"),
    duel("d", 4, "x", "y"),
  ]
  expect check_correction(edit plain, history) == 4
  expect check_correction(edit plain, history) == 0
  expect check_correction(edit plain, [duel("a", 1, "q", "p")]) == 3

  // q wins by as much against another newcomer, so the change stops at once.
  expect check_correction(edit plain, [duel("a", 1, "q", "z")]) == 1

  // A new date only matters if it changes the order of somebody's contests.
  expect check_correction(edit plain, [duel("d", 1, "x", "y")]) == 0
  expect check_correction(edit plain, [duel("c", 1, "r", "s")]) == 2
}

test "swapping students between two ties changes the standings" {
  var plain = saved([])
  ties = PlainContest { name: "a", day: 1, lines: [(1, "p"), (1, "q"), (3, "r"), (3, "s")] }
  relisted = PlainContest { ..ties, lines: [(1, "q"), (1, "p"), (2, "s"), (2, "r")] }
  swapped = PlainContest { ..ties, lines: [(1, "p"), (1, "r"), (3, "q"), (3, "s")] }
  expect check_correction(edit plain, [ties]) == 1
  expect check_correction(edit plain, [relisted]) == 0
  expect check_correction(edit plain, [swapped]) == 1
}

// What a correction does with one of many duels.
type Fate = stays | reversed | moved | voided | new_rival | known_rival | rematch

// It's repeated through the duels.
type Fates = List<Fate> where 1 <= it.size <= 5

const duel_count = 500

fn numbered_duel(number: Int) -> PlainContest {
  duel("duel {number.zero_pad(3)}", 2, "a{number}", "b{number}")
}

fn with_fate(number: Int, fate: Fate) -> PlainContest {
  known = numbered_duel(number)
  match fate {
    :stays => known
    :reversed => duel(known.name, known.day, "b{number}", "a{number}")
    :moved => PlainContest { ..known, day: 3 }
    :voided => PlainContest { ..known, lines: [] }
    :new_rival => duel(known.name, known.day, "a{number}", "c{number}")
    :known_rival => duel(known.name, known.day, "a{number}", "b{(number + 1) % duel_count}")
    :rematch => PlainContest { ..known, name: "{known.name} again" }
  }
}

// The bytes that the correction allocates, in a ledger with that many students who are in no duel.
fn cost_among(bystander_count: Size, fates: Fates) -> Int {
  lines = List.filled_by(bystander_count, number => (1, member(number)))
  history =
    List.filled_by(duel_count, numbered_duel) + [PlainContest { name: "crowd", day: 1, lines }]
  io.remove("L")
  _ = rate_and_save(standings_of(history), location())

  corrections = List.filled_by(duel_count, number => with_fate(number, fates[number % fates.size]))
  standings = standings_of(corrections)
  var ledger = Ledger.open_to_change(location())
  sim.bytes_allocated(() => { _ = ledger.correct(standings, anything) })
}

// Whatever is allocated has to be filled, so this stands for time, and it's the same on every run.
// Even a bit for each student would be too much, if each corrected contest took one.
test "a bystander costs a correction a few bytes, however many contests it corrects" (
  fates: Fates,
) {
  set_time_limit(120s)
  expect cost_among(3 * page_size, fates) - cost_among(2 * page_size, fates) <= 8 * page_size
}

// Only a contest of 1,024 or more is patched, so these tests have ledgers of that size.
const league_size = 1300

fn member(number: Int) -> Text { "s{number}" }

// The lower numbers tend to finish ahead. `spread` is the number of places, so a small one makes
// for large ties.
fn drawn_contest(edit rng: random.Rng, name: Str, day: Int, size: Size) -> PlainContest {
  var numbers = List.filled_by(league_size, number => number)
  rng.shuffle(edit numbers)
  spread = [5, 100, 10_000][rng.below(3)]
  lines = numbers[..size].map(number => {
    (1 + number * spread / league_size + rng.below(spread), member(number))
  })

  PlainContest { name, day, lines }
}

// Small contests come between the large ones, since a correction of one shifts only a few ratings.
// The large ones are on both sides of the least size for a patch.
fn large_history(edit rng: random.Rng) -> List<PlainContest> {
  var history = List<PlainContest>()
  for k in 0..3 {
    history.push(drawn_contest(edit rng, "small {k}", 2 + 4 * k, 2 + rng.below(6)))
    size = if rng.below(4) == 0 { 1023 + rng.below(3) } else { 1024 + rng.below(200) }
    history.push(drawn_contest(edit rng, "large {k}", 4 + 4 * k, size))
  }

  history
}

type Tweak =
  | swap_neighbors
  | swap_any
  | join_tie
  | disqualify
  | add_entrant
  | add_newcomer
  | move_date
  | add_contest
  | undo

fn tweaked(
  edit rng: random.Rng,
  tweak: Tweak,
  known: PlainContest,
  first: PlainContest,
) -> PlainContest {
  var lines = known.lines.sorted()
  if lines.size < 2 { return first }
  at = rng.below(lines.size - 1)
  match tweak {
    :swap_neighbors | :swap_any => {
      other = if tweak is :swap_any { rng.below(lines.size) } else { at + 1 }
      (lines[at].0, lines[other].0) = (lines[other].0, lines[at].0)
    }
    :join_tie => lines[at + 1].0 = lines[at].0
    :disqualify => _ = lines.remove(at)
    :add_entrant | :add_newcomer => {
      student =
        member(rng.below(league_size) + if tweak is :add_newcomer { league_size } else { 0 })
      if lines.all(line => line.1 != student) { lines.push((lines[at].0, student)) }
    }
    :move_date => return PlainContest { ..known, day: 1 + rng.below(14) }
    :add_contest => return drawn_contest(edit rng, "extra {rng.below(3)}", 1 + rng.below(14), 3)
    :undo => return first
  }

  PlainContest { ..known, lines }
}

// Each step is one correction, with a tweak for each of some contests. Returns how many contests
// had a patch after each step.
fn check_large_ledger(seed: u64, steps: [List<(Few, Tweak)>]) -> List<Int> {
  var rng = random.new(seed)
  history = large_history(edit rng)
  var plain = saved(history), patch_counts = List<Int>()
  for step in steps {
    var corrections = List<PlainContest>()
    for (which, tweak) in step {
      first = history[which - 1]
      known = plain.contests.first_where(it => it.name == first.name) else panic("none is removed")
      corrections = model.corrected(corrections, [tweaked(edit rng, tweak, known, first)])
    }

    _ = check_correction(edit plain, corrections)
    var ledger = opened()
    patch_counts.push(ledger.catalog.history.count(slot => slot.patch is not none))

    // A contest that lost its watch would still be right, but could never be patched again.
    for sheet in ledger.sheets(ledger.all()) {
      expect (sheet.watch() is not none) == (sheet.size >= 1024)
    }
  }

  patch_counts
}

type Tweaks = List<(Few, Tweak)> where 1 <= it.size <= 2
type Series = List<Tweaks> where 3 <= it.size <= 6

test "corrections among large contests give a full replay's ratings" (seed: u64, series: Series) {
  set_time_limit(120s)
  _ = check_large_ledger(seed, series)
}

test "each kind of correction at or before a patched contest gives a full replay's ratings" {
  set_time_limit(120s)
  tweak = each(Tweak.all)
  counts = check_large_ledger(0, [[(3, :swap_neighbors)], [(3, tweak)], [(4, tweak)], [(3, :undo)]])
  expect counts[0] == 2
}

test "renaming a patched contest gives a full replay's ratings, whether or not it passes others" {
  set_time_limit(120s)
  var rng = random.new(0)
  history = large_history(edit rng).map(contest => {
    PlainContest { ..contest, day: if contest.name == "small 1" { 1 } else { 2 } }
  })

  var plain = saved(history)
  _ = check_correction(edit plain, [tweaked(edit rng, :swap_neighbors, history[2], history[2])])
  expect opened().catalog.history.any(slot => slot.name == "large 1" and slot.patch is not none)

  new_name = each("large 1b", "a", "z")
  expect (check_rename(edit plain, "large 1", new_name) == 0) == (new_name == "large 1b")
  _ = check_correction(edit plain, [history[2]])
  _ = check_rename(edit plain, new_name, "large 1")
  expect results_text() == model.lines_text(model.replayed(history).lines)
}

const first_club_ledger: [u8] = embed "../examples/club-v1.ledger"

fn is_locked() -> Bool {
  _lock = io.lock("L", wait: 0s) catch io.Error { reason: :busy, .. } { return true }
  false
}

test "an open ledger of any release holds up other commands just when it's open to change" {
  if each(false, true) {
    io.save("L", first_club_ledger)
  } else {
    _ = saved([duel("a", 1, "p", "q")])
  }

  reading = Ledger.checked(store.open_to_read(location()))
  expect not is_locked()
  changing = Ledger.open_to_change(location())
  expect is_locked()
  changing.save(location())
  expect not is_locked()
  _ = take reading
}
