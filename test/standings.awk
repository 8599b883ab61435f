# Prints made-up standings: awk -v contests=2000 -v students=1000000 -v largest=30000 -f standings.awk
#
# There are four leagues that seldom meet, and every tenth contest is a large one that's open to all.
# Students join and leave over the years, and stronger ones tend to finish higher.
function random(n) {
  state = state * 48271 % 2147483647
  return state % n
}

BEGIN {
  state = 1
  active = int(students / 5)
  for (c = 0; c < contests; c++) {
    day = int(c / 2)
    printf "contest %d-%02d-%02d round %d\n", 2015 + int(day / 96), 1 + int(day / 8) % 12, 1 + day % 8 * 3, c
    is_open = c % 10 == 9
    size = is_open ? largest : 2 + random(int(largest / 3))
    first = int((students - active) * c / contests / 400) * 400
    split("", entered)
    for (i = 0; i < size; i++) {
      # A student's number ends in their league and their weakness, from 0 to 99.
      weakness = int(i * 70 / size) + random(31)
      student = first + random(int(active / 400)) * 400 + weakness * 4 + (is_open ? random(4) : c % 4)
      if (student in entered) continue
      entered[student] = 1
      if (i == 0 || random(4) > 0) place = i + 1
      printf "%d coder_%d\n", place, student
    }
  }
}
