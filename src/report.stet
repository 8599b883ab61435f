// The lists that the commands print, with a tab between columns.
import parallel
import ./field { Rating }
import ./names { Names, Student }

// How many lines a thread writes at a time.
const lines_per_part = 4096

// Each of these students and their rating, from the highest down, and then by name, which is the
// order that they come in. The list is in parts.
pub fn ratings(names: Names, by_name: [Student], latest: [Rating]) -> List<List<u8>> {
  if by_name.is_empty() { return [] }
  (lowest, highest) = field.extremes(latest)

  // ends[k] is where the next student goes whose rating is k below the highest.
  var ends = List<Int>.filled(Int(highest) - lowest + 1, 0)
  var ranked = List<Student>.filled(by_name.size, 0), total = 0
  gaps = parallel.map(by_name, student => u32(Int(highest) - latest[student]))
  for gap in gaps { ends[gap] += 1 }
  for edit end in ends { (end, total) = (total, total + end) }
  for k, student in by_name {
    edit end = ends[gaps[k]]
    ranked[end] = student
    end += 1
  }

  parallel.filled_by(ranked.size.ceil_div(lines_per_part), part => {
    var at = part * lines_per_part, out = List<u8>(), column = List<u8>()
    var below = ends.partition_point(end => end <= at)
    picked = names.pick(ranked.chunk_up_to(part, lines_per_part))
    out.reserve(20 * picked.size())
    for k in 0..picked.size() {
      if k == 0 or ends[below] == at + k {
        while ends[below] <= at + k { below += 1 }
        column = concat(["\t{Int(highest) - below}\n"])
      }

      out.extend(picked.name(k))
      out.extend(column)
    }

    out
  })
}

// A student who is in no contest has no rating.
pub data Change { before: Rating?, after: Rating? }

// Each name, with the old rating and the new one that `list` has for it, by name.
pub fn changes(names: Names, list: [Change]) -> List<u8> {
  var out = List<u8>()
  for k in names.order() {
    out.extend(names.name(k))
    add_column(edit out, list[k].before)
    add_column(edit out, list[k].after)
    out.push('\n')
  }

  out
}

fn add_column(edit out: List<u8>, rating: Rating?) {
  out.push('\t')
  if rating is some(value) { out.extend_number(value, 10) } else { out.extend("unrated") }
}
