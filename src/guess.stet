// First guesses at surprises, for a contest that hasn't been rated before. Nearly all are right,
// but only the speed depends on that.
part of curve

// Targets are sorted into buckets by their logarithms, with 2^this for each doubling.
const bucket_bits = 8

// starts[b] is the first index of the curve whose bracket reaches bucket `first + b`.
pub type Guide { first: Int, starts: List<u32> }

pub fn Curve.guide(self) -> Guide {
  first = bucket_of(@brackets[1].up_to)
  var starts = List<u32>.filled(bucket_of(1 << 63) - first + 2, 0)
  for k in 1..@brackets.size - 3 {
    if edit starts.get(bucket_of(@brackets[k - 1].up_to) - first + 1) is some(start) {
      start = u32(k)
    }
  }

  var latest: u32 = 0
  for edit start in starts {
    latest = max(latest, start)
    start = latest
  }

  Guide { first, starts }
}

pub simd fn Curve.guess(
  self,
  guide: Guide,
  incoming: [Rating],
  places: [HalfPlaces],
  edit surprises: [Surprise],
) {
  require incoming.size == surprises.size, places.size == surprises.size

  for at in 0..surprises.size {
    own = @top - incoming[at]
    aim = u64(@estimates[own]) *% @scaled(places[at])
    var k = Int(guide.starts.get(bucket_of(aim) - guide.first) else 0)
    k += 2 * Int(@brackets[k + 1].up_to < aim)
    k += Int(@brackets[k].up_to < aim)
    surprises[at] = Surprise.wrap(own - k)
  }
}

inline fn bucket_of(aim: u64) -> Int {
  zeros = (aim | 1).leading_zeros()
  Int((aim <<% (zeros & 63)) >> (63 - bucket_bits)) - (zeros << bucket_bits)
}
