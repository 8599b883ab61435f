// Finds the surprises of a contest that hasn't been rated before, and which of them are fragile.
//
// A table guesses each performance, and vector code checks it. The guess takes a square root in
// floats, but only the speed depends on that.
part of curve

const lanes = 16

// How many entrants go through each pass together.
const block_size = 16 * lanes

// No estimate is more buckets than this past the one before.
const most_bucket_bits = 14
const longest_run = 32

// The range of places is cut into equal buckets, and `guesses` has the likely index for each.
// `bounds` has the least and the most that each expected place can be at level 0, in 32 bits each,
// after one unused number. So one load fetches both for an index, or the two that a performance is
// between.
pub type Guide { scale: F32, guesses: List<u16>, bounds: List<u8> }

pub simd fn Curve.guide(self) -> Guide {
  bits = min(@field.size.bit_width() + 2, most_bucket_bits)
  last_place = (@field.size + 1) << (24 - @shift)
  per_place = u32((1 << (32 + bits)) / last_place)
  var guesses = List<u16>.filled((1 << bits) + longest_run + 1, 0)
  for k in 1..@estimates.size {
    bucket = Int((u64(@estimates[k - 1]) * u64(per_place) + (1 << 31)) >> 32)
    edit run = guesses[bucket..bucket + longest_run]
    for lane in 0..longest_run { run[lane] = u16.wrap(k) }
  }

  var bounds = List<u8>.filled(8 * @estimates.size + 4, 0)
  for start in 0..@estimates.size / lanes {
    (row, out) = (@estimates.chunk(start, lanes), 4 + 8 * lanes * start)
    var pairs = [u64(0); lanes]
    for k in 0..lanes {
      leeway = @leeway(row[k], 0)
      pairs[k] = u64(less(row[k], leeway)) | (u64(row[k] +% leeway) << 32)
    }

    edit own = bounds[out..out + 8 * lanes]
    for k in 0..lanes { own.store_le64(8 * k, pairs[k]) }
  }

  // Nothing is known of the rating above the top, so no performance there is sure.
  bounds.store_le32(4, 0)

  // A target is the square root of an estimate times a place, in the same units.
  buckets_per_unit = F32(1 << bits) / F32(last_place)
  Guide {
    scale: buckets_per_unit * buckets_per_unit * F32(1 << (24 - @shift)) / 2.0,
    guesses,
    bounds,
  }
}

// Takes the entrants from index `first` on, fills in their surprises, and returns the fragile ones.
pub simd fn Curve.survey(
  self,
  guide: Guide,
  first: Size,
  incoming: [Rating],
  places: [HalfPlaces],
  edit surprises: [Surprise],
) -> List<Fragile> {
  require incoming.size == surprises.size, places.size == surprises.size

  var fragile = List<Fragile>(), block = Block {}
  fragile.reserve(surprises.size / 8)
  for start in 0..surprises.size by block_size {
    size = min(block_size, surprises.size - start)
    whole = start + size / lanes * lanes
    @check_guesses(
      guide,
      incoming[start..whole],
      places[start..whole],
      edit surprises[start..whole],
      edit block,
    )
    if size % lanes != 0 {
      block.doubts.store_le16(2 * (size / lanes), u16((1 << (size % lanes)) - 1))
    }

    for word in 0..block_size / 64 {
      var doubts = block.doubts.load_le64(8 * word)
      while doubts != 0 {
        at = start + 64 * word + doubts.trailing_zeros()
        doubts &= doubts - 1
        (surprise, level) = @settle(incoming[at], places[at], surprises[at])
        surprises[at] = surprise
        if level > 0 { fragile.push(fragile_at(first + at, level)) }
      }
    }
  }

  fragile
}

// What the passes hand on to each other. `doubts` has a bit for each entrant.
type Block {
  own_bounds: [u64; block_size] = [0; block_size],
  buckets: [u16; block_size] = [0; block_size],
  guesses: [u32; block_size] = [0; block_size],
  guess_bounds: [u64; block_size] = [0; block_size],
  doubts: [u8; block_size / 8] = [0; block_size / 8],
}

// Guesses the surprises of whole rows of entrants, and notes those that aren't sure at level 0.
inline fn Curve.check_guesses(
  self,
  guide: Guide,
  incoming: [Rating],
  places: [HalfPlaces],
  edit surprises: [Surprise],
  edit block: Block,
) {
  require incoming.size <= block_size, places.size == incoming.size, surprises.size == incoming.size

  (top, rows, bounds, guesses) =
    (i32(@top), incoming.size / lanes, guide.bounds[..], guide.guesses[..])
  for row in 0..rows {
    for k in 0..lanes {
      at = row * lanes + k
      block.own_bounds[at] = bounds.load_le64(8 * (Int(top) - incoming[at]) + 4)
    }
  }

  for row in 0..rows {
    var buckets = [u32(0); lanes]
    for k in 0..lanes {
      at = row * lanes + k
      product = F32(i32.wrap(block.own_bounds[at])) * F32(i32.wrap(places[at]))

      // Adding 2^23 leaves the nearest whole number in a float's low bits.
      buckets[k] = ((product * guide.scale).sqrt() + 8_388_607.5).bits()
    }

    for k in 0..lanes {
      block.buckets[row * lanes + k] =
        u16.wrap(min(buckets[k] & 0xffff, u32.wrap(guesses.size - 1)))
    }
  }

  for row in 0..rows {
    for k in 0..lanes {
      at = row * lanes + k
      guess = guesses[block.buckets[at]]
      (block.guesses[at], block.guess_bounds[at]) = (guess, bounds.load_le64(8 * Int(guess)))
    }
  }

  block.doubts = [0; block_size / 8]
  for row in 0..rows {
    start = row * lanes
    for k in 0..lanes {
      surprises[start + k] = top -% incoming[start + k] -% i32.wrap(block.guesses[start + k])
    }

    sure = masks.bitmask_x16(k => {
      (own, found) = (block.own_bounds[start + k], block.guess_bounds[start + k])
      scaled = u64(places[start + k] <<% (24 - @shift))
      (doubled_square(u32.wrap(found)) < (own & 0xffff_ffff) * scaled)
        & ((own >> 32) * scaled <= doubled_square(u32(found >> 32)))
    })

    block.doubts.store_le16(2 * row, ~sure)
  }
}

// Returns an entrant's surprise, and the first level at which it's sure.
inline fn Curve.settle(
  self,
  rating: Rating,
  place: HalfPlaces,
  guess: Surprise,
) -> (Surprise, Int) {
  own = @top - rating
  k = @nearest(own, place, own - guess)
  level = @first_sure_level(own, place, k)
  (
    if level < level_count {
      Surprise(own - k)
    } else {
      @surprise(rating, place, Surprise(own - k))
    },
    level,
  )
}
