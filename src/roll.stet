// All of a ledger's students, unpacked from its Directory for lists that name many of them. A Roll
// is never changed or saved.
import ./directory { Directory }
import ./names { Names, Student }

// `order` has the students by name, and `positions` has each one's index in that.
pub type Roll { pub readonly names: Names, pub readonly order: List<Student>, positions: List<u32> }

pub fn Roll.of(students: Directory) -> Roll {
  names = students.names_of(directory.everyone(students.size))
  order = students.order(names)
  var positions = List<u32>.filled(order.size, 0)
  for position, student in order { positions[student] = u32(position) }
  Roll { names, order, positions }
}

pub inline fn Roll.position(self, student: Student) -> Int { @positions[student] }

pub fn Roll.find(self, name: [u8]) -> Student? {
  student = try @order.get(@order.partition_point(other => @names.name(other).less(name)))
  if @names.name(student) == name { student } else { none }
}
