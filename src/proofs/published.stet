// Why a hidden count that's alone in its column would be alone in a sum too.
part of published

proof fn no_lone_count_in_column(sums: Sums, hidden: [Int]) {
  require hidden.size == sums.height(), has_no_lone_count(sums, hidden)
  require every flag in hidden { flag == 0 or flag == 1 }
  claim hidden.count(flag => flag == 1) != 1

  if hidden.count(flag => flag == 1) == 1 and hidden.find(1) is some(lone) {
    sum = sums.part_of.get(lone) else lone
    lone_part_total(sums, hidden, lone, sum, sums.part_of.size)
  }
}

proof fn lone_part_total(sums: Sums, hidden: [Int], lone: Int, sum: Int, end: Int) {
  require 0 <= end <= hidden.size
  require every row in 0..hidden.size {
    hidden[row] == if row == lone { 1 } else { 0 }
  }

  claim sums.parts_above(end, sum, hidden)
    == if lone < end and sums.part_of.get(lone) == sum { 1 } else { 0 }

  if end > 0 { lone_part_total(sums, hidden, lone, sum, end - 1) }
}
