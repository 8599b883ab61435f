// The students' latest ratings, as a ledger keeps them.
import ./column { Column }
import ./directory { page_size }
import ./field { Rating }
import ./names { Student }
import ./rating
import ./store { Unreadable }

const line_size = 12

// A rating, and how many contests it comes from.
pub data StudentRating { rating: Rating = rating.newcomer, contest_count: u32 = 0 }

// A student who is in no contest has no rating.
pub fn StudentRating.shown(self) -> Rating? {
  if @contest_count > 0 { @rating } else { none }
}

// The pages have two columns for the first `paged_count` students, as they stood when the ledger
// was written whole. Each correction since has added a patch, with a line for each student that it
// changed.
pub data Latest { paged_count: Size, pages: List<List<u8>>, patches: List<List<u8>> }

pub fn pack_page(ratings: [Rating], contest_counts: [u32]) -> List<u8> {
  var page = List<u8>()
  column.put(edit page, ratings)
  column.put_unsigned(edit page, contest_counts)
  page
}

// A patch's lines go in the order of the students' numbers.
pub fn add_line(edit patch: List<u8>, student: Student, now: StudentRating) {
  patch.put_le32(student)
  patch.put_le32(u32.wrap(now.rating))
  patch.put_le32(now.contest_count)
}

// Takes students whose numbers rise.
pub fn Latest.of(self, students: [Student]) -> List<StudentRating> {
  var found = List.filled(students.size, StudentRating {})
  found.parallel_chunks(page_size, (start, edit part) => {
    own = students[start..start + part.size]
    @read_pages(own, edit part)
    for patch in @patches { apply(patch, own, edit part) }
  })

  found
}

fn Latest.read_pages(self, students: [Student], edit found: [StudentRating]) {
  var k = 0
  while k < students.size and students[k] < @paged_count {
    first = Int(students[k]) / page_size * page_size
    (page, size) = (@pages[first / page_size][..], min(page_size, @paged_count - first))
    var at = 0
    ratings = Column.read(page, edit at, size) else fail Unreadable.damaged
    counts = Column.read(page, edit at, size) else fail Unreadable.damaged
    if students.get(k + size - 1) == Student(first + size - 1) {
      (all_ratings, all_counts) = (ratings.signed(), counts.unsigned())
      for index in 0..size {
        found[k + index] = StudentRating {
          rating: all_ratings[index],
          contest_count: all_counts[index],
        }
      }

      k += size
    }

    while k < students.size and students[k] < first + size {
      index = Int(students[k]) - first
      found[k] = StudentRating {
        rating: i32.wrap(ratings.bits_at(index)),
        contest_count: counts.bits_at(index),
      }

      k += 1
    }
  }
}

// Either list may be far longer than the other, so it gallops through both.
fn apply(patch: [u8], students: [Student], edit found: [StudentRating]) {
  line_count = patch.size / line_size
  var line = 0, k = 0
  while line < line_count and k < students.size {
    (patched, wanted) = (patch.load_le32(line * line_size), students[k])
    if patched < wanted {
      line =
        directory.gallop(line, line_count, other => patch.load_le32(other * line_size) >= wanted)
    } else if wanted < patched {
      k = directory.gallop(k, students.size, other => students[other] >= patched)
    } else {
      bytes = patch.chunk(line, line_size)
      found[k] = StudentRating {
        rating: i32.wrap(bytes.load_le32(4)),
        contest_count: bytes.load_le32(8),
      }

      k += 1
    }
  }
}
