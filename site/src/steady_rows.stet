// A table sorts and searches its rows again whenever one changes, which would put another row under
// the pointer. So it's given each row as it was when the list was last sorted, and its cells are
// drawn from the newest.
import extra/data_table { Query }

pub helper steady_rows<Row: Copy + Owned>(rows: List<Row>, id_of: fn(Row) -> Int) {
  var kept = Map.of(rows, row => (id_of(row), row))
  var query = Query {}

  live ids = rows.map(id_of)
  live newest = Map.of(rows, row => (id_of(row), row))
  pub live for_table = rows.map(row => @kept.get(id_of(row)) else row)

  // A row that's new is kept as it first appears.
  task keep_new_rows {
    restart on @ids

    @kept = Map.of(@for_table, row => (id_of(row), row))
  }

  pub fn newest_of(row: Row) -> Row { @newest.get(id_of(row)) else row }

  pub fn sort_afresh() { @kept = @newest }

  // Turning a page doesn't sort the rows again, or one could be missed.
  pub fn follow(next: Query) {
    if next.sort != @query.sort or next.search != @query.search { sort_afresh() }
    @query = next
  }
}
