// Finds the surprises of a contest that hasn't been rated before, and which of them are fragile.
//
// A table guesses each performance, and vector code checks it. The guess takes a square root in
// floats, but only the speed depends on that.
part of curve

const lanes = 16

// How many entrants go through each pass together.
const block_size = 16 * lanes

// No estimate is more buckets than this past the one before.
const most_bucket_bits = 14
const longest_run = 32

// The range of places is cut into equal buckets, and `guesses` has the likely index for each.
// `bounds` has the least and the most that each expected place can be at level 0, in 32 bits each,
// after one unused number. So one load fetches both for an index, or the two that a performance is
// between.
pub type Guide { scale: F32, guesses: List<u16>, bounds: List<u8> }

pub simd fn Curve.guide(self) -> Guide {
  claim @has_guide(result)

  bucket_bits = min(@field.size.bit_width() + 2, most_bucket_bits)
  last_place = (@field.size + 1) << (24 - @shift)
  per_place = u32((1 << (32 + bucket_bits)) / last_place)
  var guesses = List<u16>.filled((1 << bucket_bits) + longest_run + 1, 0)
  for k in 1..@estimates.size {
    bucket = Int((u64(@estimates[k - 1]) * u64(per_place) + (1 << 31)) >> 32)
    edit run = guesses[bucket..bucket + longest_run]
    for lane in 0..longest_run { run[lane] = u16.wrap(k) }
  }

  var bounds = List<u8>.filled(8 * @estimates.size + 4, 0)
  for start in 0..@estimates.size / lanes {
    invariant every k in 0..start * lanes { @has_bounds(bounds, k) }

    (row, out) = (@estimates.chunk(start, lanes), 4 + 8 * lanes * start)
    var pairs = [u64(0); lanes]
    for k in 0..lanes {
      invariant every j in 0..k {
        pairs[j]
          == @chart().least(start * lanes + j, 0) + (@chart().most(start * lanes + j, 0) << 32)
      }

      leeway = @leeway(row[k], 0)
      pairs[k] = u64(less(row[k], leeway)) | (u64(row[k] +% leeway) << 32)
    }

    edit own = bounds[out..out + 8 * lanes]
    store_pairs(edit own, pairs)
  }

  // Nothing is known of the rating above the top, so no performance there is sure.
  spec whole = bounds
  bounds.store_le32(4, 0)
  proof top_is_cleared(self, whole, bounds)

  // A target is the square root of an estimate times a place, in the same units.
  buckets_per_unit = F32(1 << bucket_bits) / F32(last_place)
  Guide {
    scale: buckets_per_unit * buckets_per_unit * F32(1 << (24 - @shift)) / 2.0,
    guesses,
    bounds,
  }
}

inline fn store_pairs(edit bytes: [u8], pairs: [u64; lanes]) {
  require bytes.size == 8 * lanes
  claim every k in 0..lanes { bytes.load_le64(8 * k) == pairs[k] }

  for k in 0..lanes { bytes.store_le64(8 * k, pairs[k]) }
}

// Takes the entrants from index `first` on, fills in their surprises, and returns the fragile ones.
pub simd fn Curve.survey(
  self,
  guide: Guide,
  first: Size,
  incoming: [Rating],
  places: [HalfPlaces],
  edit surprises: [Surprise],
) -> List<Fragile> {
  require incoming.size == surprises.size, places.size == surprises.size
  proved require @has_guide(guide) and places.all(place => place <= 2 * @field.size)
  claim every at in 0..surprises.size {
    is_surprise(@field.entrants, incoming[at], places[at], surprises[at])
  }

  claim if first + surprises.size <= most_for_watch {
    lists_fragile(
      result,
      first,
      first + surprises.size,
      (index, level) => @chart().is_sure_at(level, incoming, places, surprises, index - first),
    )
  }

  var fragile = List<Fragile>(), block = Block {}
  fragile.reserve(surprises.size / 8)
  for number in 0..surprises.size.ceil_div(block_size) {
    invariant @has_surveyed(
      first,
      incoming,
      places,
      surprises,
      fragile,
      min(number * block_size, surprises.size),
    )

    start = number * block_size
    size = min(block_size, surprises.size - start)
    whole = start + size / lanes * lanes
    @check_guesses(
      guide,
      incoming[start..whole],
      places[start..whole],
      edit surprises[start..whole],
      edit block,
    )
    if size % lanes != 0 {
      spec checked = block.doubts
      rest = u16((1 << (size % lanes)) - 1)
      block.doubts.store_le16(2 * (size / lanes), rest)
      proof bits.of_store(checked, block.doubts, 2 * (size / lanes), rest)
    }

    @settle_doubts(block.doubts, start, first, incoming, places, edit surprises, edit fragile)
  }

  fragile
}

// Settles the doubtful entrants of the block at `start`.
inline fn Curve.settle_doubts(
  self,
  doubt_bits: [u8; block_size / 8],
  start: Size,
  first: Size,
  incoming: [Rating],
  places: [HalfPlaces],
  edit surprises: [Surprise],
  edit fragile: List<Fragile>,
) {
  proved require @has_surveyed(first, incoming, places, surprises, fragile, start)
  proved require every at in start..min(start + block_size, surprises.size) {
    bits.is_set(doubt_bits, at - start) or @chart().is_sure_at(0, incoming, places, surprises, at)
  }

  claim @has_surveyed(
    first,
    incoming,
    places,
    surprises,
    fragile,
    min(start + block_size, surprises.size),
  )

  spec var done = start
  for word in 0..block_size / 64 {
    invariant done == min(start + 64 * word, surprises.size)

    var doubts = doubt_bits.load_le64(8 * word)
    spec base = start + 64 * word
    spec end = min(base + 64, surprises.size)
    while doubts != 0 {
      invariant min(base, end) <= done <= end
      invariant @has_surveyed(first, incoming, places, surprises, fragile, done)
      invariant every at in done..surprises.size { surprises[at] == (old surprises)[at] }
      invariant every k in 0..64 {
        has_bit(doubts, k) == (base + k >= done and bits.is_set(doubt_bits, 64 * word + k))
      }

      proof bits.take_lowest(doubts)
      at = start + 64 * word + doubts.trailing_zeros()
      (surprise, level) = @settle(incoming[at], places[at], surprises[at])
      prove every i in done..at {
        not has_bit(doubts, i - base) and @chart().is_sure_at(0, incoming, places, surprises, i)
      }

      doubts &= doubts - 1
      spec (before, listed) = (surprises, fragile)
      surprises[at] = surprise
      if level > 0 { fragile.push(fragile_at(first + at, level)) }
      proof sure_run(self, first, incoming, places, before, surprises, listed, done, at)
      proof one_is_settled(self, first, incoming, places, surprises, listed, fragile, at, level)
      spec done = at + 1
    }

    prove every i in done..end {
      not has_bit(doubts, i - base) and @chart().is_sure_at(0, incoming, places, surprises, i)
    }

    spec done = end
  }
}

// What the passes hand on to each other. `doubts` has a bit for each entrant.
type Block {
  own_bounds: [u64; block_size] = [0; block_size],
  buckets: [u16; block_size] = [0; block_size],
  guesses: [u32; block_size] = [0; block_size],
  guess_bounds: [u64; block_size] = [0; block_size],
  doubts: [u8; block_size / 8] = [0; block_size / 8],
}

// Guesses the surprises of whole rows of entrants, and notes those that aren't sure at level 0.
inline fn Curve.check_guesses(
  self,
  guide: Guide,
  incoming: [Rating],
  places: [HalfPlaces],
  edit surprises: [Surprise],
  edit block: Block,
) {
  require incoming.size <= block_size, places.size == incoming.size, surprises.size == incoming.size
  proved require incoming.size % lanes == 0
  proved require @has_guide(guide) and places.all(place => place <= 2 * @field.size)
  claim every at in 0..incoming.size {
    bits.is_set(block.doubts, at) or @chart().is_sure(0, incoming[at], places[at], surprises[at])
  }

  (top, rows, bounds, guesses) =
    (i32(@top), incoming.size / lanes, guide.bounds[..], guide.guesses[..])
  for row in 0..rows {
    invariant every i in 0..row * lanes {
      is_pair_at(bounds, 8 * (top - incoming[i]) + 4, block.own_bounds[i])
    }

    for k in 0..lanes {
      invariant every i in 0..row * lanes + k {
        is_pair_at(bounds, 8 * (top - incoming[i]) + 4, block.own_bounds[i])
      }

      at = row * lanes + k
      block.own_bounds[at] = bounds.load_le64(8 * (Int(top) - incoming[at]) + 4)
    }
  }

  for row in 0..rows {
    var buckets = [u32(0); lanes]
    for k in 0..lanes {
      at = row * lanes + k
      product = F32(i32.wrap(block.own_bounds[at])) * F32(i32.wrap(places[at]))

      // Adding 2^23 leaves the nearest whole number in a float's low bits.
      buckets[k] = ((product * guide.scale).sqrt() + 8_388_607.5).bits()
    }

    for k in 0..lanes {
      block.buckets[row * lanes + k] =
        u16.wrap(min(buckets[k] & 0xffff, u32.wrap(guesses.size - 1)))
    }
  }

  for row in 0..rows {
    invariant every i in 0..row * lanes {
      is_pair_at(bounds, 8 * block.guesses[i], block.guess_bounds[i])
    }

    for k in 0..lanes {
      invariant every i in 0..row * lanes + k {
        is_pair_at(bounds, 8 * block.guesses[i], block.guess_bounds[i])
      }

      at = row * lanes + k
      guess = guesses[block.buckets[at]]
      (block.guesses[at], block.guess_bounds[at]) = (guess, bounds.load_le64(8 * Int(guess)))
    }
  }

  block.doubts = [0; block_size / 8]
  for row in 0..rows {
    invariant every i in 0..row * lanes {
      bits.is_set(block.doubts, i) or @chart().is_sure(0, incoming[i], places[i], surprises[i])
    }

    start = row * lanes
    spec (before, doubted) = (surprises, block.doubts)
    for k in 0..lanes {
      invariant every i in 0..start { surprises[i] == before[i] }
      invariant every i in start..start + k { surprises[i] == top - incoming[i] - block.guesses[i] }

      surprises[start + k] = top -% incoming[start + k] -% i32.wrap(block.guesses[start + k])
    }

    sure = masks.bitmask_x16(
      k => @confirms(block.own_bounds[start + k], block.guess_bounds[start + k], places[start + k])
    )
    block.doubts.store_le16(2 * row, ~sure)
    proof bits.of_store(doubted, block.doubts, 2 * row, ~sure)
    prove every i in start..start + lanes {
      if not bits.is_set(block.doubts, i) {
        @chart().is_sure(0, incoming[i], places[i], surprises[i])
      }
    } by {
      confirmed_is_sure(
        self,
        guide,
        incoming[i],
        places[i],
        block.guesses[i],
        block.own_bounds[i],
        block.guess_bounds[i],
      )
    }
  }
}

// Takes the bounds of an entrant's own expected place, and those on either side of their guess.
inline fn Curve.confirms(self, own: u64, found: u64, place: HalfPlaces) -> Bool {
  scaled = u64(place <<% (24 - @shift))
  decides(u32.wrap(found), u32(found >> 32), u32.wrap(own), u32(own >> 32), scaled)
}

// Returns an entrant's surprise, and the first level at which it's sure.
inline fn Curve.settle(
  self,
  rating: Rating,
  place: HalfPlaces,
  guess: Surprise,
) -> (Surprise, Int) {
  claim is_surprise(@field.entrants, rating, place, result.0)
  claim 0 <= result.1 <= level_count
  claim result.1 == level_count or @chart().is_sure(result.1, rating, place, result.0)

  own = @top - rating
  k = @nearest(own, place, own - guess)
  level = @first_sure_level(own, place, k)
  proof if level < level_count { sure_is_exact(self, level, rating, place, own - k) }
  (
    if level < level_count {
      Surprise(own - k)
    } else {
      @surprise(rating, place, Surprise(own - k))
    },
    level,
  )
}
