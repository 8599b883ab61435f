// The lists that the commands print, with a tab between columns.
import parallel
import ./field { Rating }
import ./names { Names, Student, cell_size }

// How many lines a thread writes at a time.
const lines_per_part = 4096

// Each of these students and their rating, from the highest down, and then by name, which is the
// order that they come in. The list is in parts.
pub fn ratings(names: Names, by_name: [Student], latest: [Rating]) -> List<List<u8>> {
  if by_name.is_empty() { return [] }
  (lowest, highest) = field.extremes(latest)

  // ends[k] is where the next student goes whose rating is k below the highest.
  var ends = List<Int>.filled(Int(highest) - lowest + 1, 0)
  var ranked = List<Student>.filled(by_name.size, 0), total = 0
  gaps = parallel.map(by_name, student => u32(Int(highest) - latest[student]))
  for gap in gaps { ends[gap] += 1 }
  for edit end in ends { (end, total) = (total, total + end) }
  for k, student in by_name {
    edit end = ends[gaps[k]]
    ranked[end] = student
    end += 1
  }

  parallel.filled_by(ranked.size.ceil_div(lines_per_part), part => {
    first = part * lines_per_part
    picked = names.pick(ranked.chunk_up_to(part, lines_per_part))
    var out = List<u8>(), gap = ends.partition_point(end => end <= first), done = 0
    out.reserve(24 * picked.size())
    while done < picked.size() {
      end = min(ends[gap] - first, picked.size())
      if end > done {
        add_lines(edit out, picked, done, end, "\t{Int(highest) - gap}\n")
      }

      (done, gap) = (end, gap + 1)
    }

    out
  })
}

// Adds these names, each with the same ending, which is shorter than a cell. Copying a whole cell
// and then cutting it short is quicker than copying a name.
fn add_lines(edit out: List<u8>, names: Names, start: Int, end: Int, ending: [u8]) {
  var padded = [u8(0); cell_size]
  padded[..ending.size].copy_from(ending)
  for k in start..end {
    (cell, size) = (names.cell(k), out.size + names.name(k).size)
    if cell.is_long() {
      out.extend(names.name(k))
    } else {
      out.put_le64(cell.head)
      out.put_le64(cell.tail)
      out.truncate(size)
    }

    out.extend(padded)
    out.truncate(size + ending.size)
  }
}

// A student who is in no contest has no rating.
pub data Change { before: Rating?, after: Rating? }

// Each name, with the old rating and the new one that `list` has for it, by name.
pub fn changes(names: Names, list: [Change]) -> List<u8> {
  var out = List<u8>()
  for k in names.order() {
    out.extend(names.name(k))
    add_column(edit out, list[k].before)
    add_column(edit out, list[k].after)
    out.push('\n')
  }

  out
}

fn add_column(edit out: List<u8>, rating: Rating?) {
  out.push('\t')
  if rating is some(value) { out.extend_number(value, 10) } else { out.extend("unrated") }
}
