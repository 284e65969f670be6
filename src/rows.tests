type Row = Int where 0 <= it < 3
type Step = push(Row, Int) | remove(Row, u8)

test "rows agree with a list of lists" (capacities: [Row; 3], steps: List<Step>) {
  var rows = Rows<Int>.new(capacities.map(n => u32(n)), 0), model = List.filled(3, List<Int>())
  for step in steps {
    match step {
      :push(row, item) => {
        rows.push(row, item)
        model[row].push(item)
      }
      :remove(row, choice) => {
        if model[row].is_empty() { continue }
        removed = model[row].remove(Int(choice) % model[row].size)
        rows.remove_where(row, item => item == removed)
      }
    }

    for row in 0..3 { expect rows.row(row).sorted() == model[row].sorted() }
  }
}
