// Gathers the rows that name the same supplier, or the same invoice.
import ./names { name_key }
import ./sheet { Column, Row }

fn name_key_in(row: Row, column: Column) -> Text? {
  claim result == row.cells.get(column).map(name => name_key(name))

  name_key(try row.cells.get(column))
}

// Returns the rows for each name in this column, however it's spelled. No group is empty.
pub fn grouped(rows: [Row], column: Column) -> List<List<Row>> {
  claim succeeds == every row in rows { row.cells.has(column) }

  // A group is all of the rows that have its name, in order.
  claim if succeeds {
    every group in result {
      group.size > 0
        and identical(
          group,
          rows.filter(row => name_key_in(row, column) == name_key_in(group[0], column)),
        )
    }
  }

  // Every row is in a group, and no name has two.
  claim if succeeds {
    every row in rows {
      any group in result { name_key_in(group[0], column) == name_key_in(row, column) }
    }
  }

  claim if succeeds {
    every later in 0..result.size {
      every earlier in 0..later {
        name_key_in(result[earlier][0], column) != name_key_in(result[later][0], column)
      }
    }
  }

  if rows.first_where(row => not row.cells.has(column)) is some(row) { fail row.missing(column) }
  rows.group_by(row => name_key_in(row, column)).values()
}
