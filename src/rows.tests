type Row = Int where 0 <= it < 3

test "rows agree with a list of lists" (capacities: [Row; 3], pushes: List<(Row, Int)>) {
  var rows = Rows<Int>.new(capacities.map(n => u32(n)), 0), model = List.filled(3, List<Int>())
  for (row, item) in pushes {
    rows.push(row, item)
    model[row].push(item)
    for other in 0..3 { expect rows.row(other) == model[other] }
  }
}
