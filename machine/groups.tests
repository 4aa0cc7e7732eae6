fn check_against_a_map(columns: [List<u64>], count: Size) {
  groups = find_groups(columns.map(column => column[..]), count)
  var seen = Map<List<u64>, Int>()
  for row in 0..count {
    group = seen.position_or_insert(columns.map(column => column[row]), row)
    expect groups.group_of_row[row] == group
  }

  expect groups.first_rows.map(row => Int(row)) == seen.values()
}

test "rows with no columns are all the same" {
  expect find_groups([], 3) == Groups { group_of_row: [0, 0, 0], first_rows: [0] }
}

test "rows are grouped exactly when every column matches" (rows: List<(u64, Bool, u64)>) {
  // Each row comes again, and so does one that differs in just the middle column.
  all = rows + [(0, false, 0)] + rows.reversed() + rows.map(((a, b, c)) => (a, not b, c))
  columns = [all.map(row => row.0), all.map(row => u64(row.1)), all.map(row => row.2)]
  for used in 1..=3 { check_against_a_map(columns[..used], all.size) }
}

test "many rows are grouped, wherever their bits are" {
  shift = each(0, 20, 50)
  check_against_a_map([List.filled_by(10_000, row => u64(row * 7 % 6007) << shift)], 10_000)
}
