type Row = Int where 0 <= it < 3

// The columns on each side of a word's edge.
table Column | at: Size {
  first      | 0
  word_end   | 63
  word_start | 64
  last       | 129
}

type Step = set(Row, Column, Bool) | merge(Row, Row) | add_row(Row, Row) | store_union(Row, Row)

test "rows act as sets" (steps: List<Step>) {
  var bits = BitRows.new(3, 130), sets = List.filled(3, Set<Size>())
  for step in steps {
    match step {
      :set(row, column, is_on) => {
        bits.set(row, column.at, is_on)
        sets[row].retain(each_column => each_column != column.at)
        if is_on { sets[row].add(column.at) }
      }
      :merge(into, from) => {
        expect bits.merge(into, from) == not sets[into].has_all(sets[from])
        sets[into] = sets[into].union(sets[from])
      }
      :store_union(a, b) => if a < 2 and b < 2 {
        bits.store_union(2, a, b)
        sets[2] = sets[a].union(sets[b])
      }
      :add_row(into, from) => {
        bits.add_row(into, copy bits, from)
        sets[into] = sets[into].union(sets[from])
      }
    }

    for row, set in sets { expect bits.members(row) == set.keys().sorted() }
  }
}

test "the width is rounded up to whole words" {
  expect [0, 1, 64, 65].map(columns => BitRows.new(1, columns).width()) == [0, 64, 64, 128]
}
