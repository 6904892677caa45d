// The lemmas behind the claims in tables.stet.
part of tables

// Each view has just one row.
spec fn cover(rows: [Row], views: [MarkedView], grouping: Grouping) -> Bool {
  rows.all_distinct(row => row.key(grouping)) and every each in views {
    any row in rows { row.key(grouping) == key_of(each.view, grouping) }
  }
}

spec fn are_rows_of(rows: [Row], views: [MarkedView], grouping: Grouping) -> Bool {
  cover(rows, views, grouping) and every row in rows {
    row.counts.are_of(views.filter(each => key_of(each.view, grouping) == row.key(grouping)))
  }
}

proof fn count_by_rows(
  rows: [Row],
  views: [MarkedView],
  grouping: Grouping,
  is_counted: fn(MarkedView) -> Bool,
) {
  require cover(rows, views, grouping)
  decreases views.size

  claim rows.sum(
    row => views.count(
      each => key_of(each.view, grouping) == row.key(grouping) and is_counted(each)
    )
  ) == views.count(is_counted)

  if views.last() is some(last) {
    others = views[..views.size - 1]
    count_by_rows(rows, others, grouping, is_counted)
    prove rows.sum(
      row => views.count(
        each => key_of(each.view, grouping) == row.key(grouping) and is_counted(each)
      )
    )
      == rows.sum(
        row => others.count(
          each => key_of(each.view, grouping) == row.key(grouping) and is_counted(each)
        )
      ) + rows.count(row => row.key(grouping) == key_of(last.view, grouping) and is_counted(last))
  }
}

proof fn column_adds_up(
  rows: [Row],
  views: [MarkedView],
  grouping: Grouping,
  column: fn(Row) -> Int,
  is_counted: fn(MarkedView) -> Bool,
) {
  require cover(rows, views, grouping)
  require every row in rows {
    column(row)
      == views.filter(each => key_of(each.view, grouping) == row.key(grouping)).count(is_counted)
  }

  claim rows.sum(column) == views.count(is_counted)

  count_by_rows(rows, views, grouping, is_counted)
}

proof fn rows_add_up(rows: [Row], total: Counts, views: [MarkedView], grouping: Grouping) {
  require are_rows_of(rows, views, grouping), total.are_of(views)

  claim add_up_to(rows, total)

  column_adds_up(rows, views, grouping, row => row.counts.visits, each => each.entry_of is not none)
  column_adds_up(rows, views, grouping, row => row.counts.views, each => not each.is_robot)
  column_adds_up(rows, views, grouping, row => row.counts.robot_views, each => each.is_robot)
}
