// The lemmas behind the claims in tables.stet.
part of tables

spec fn views_in(key: RowKey, views: [MarkedView], grouping: Grouping) -> [MarkedView] {
  views.filter(each => key_of(each.view, grouping) == key)
}

// Each view has just one row.
spec fn cover(rows: [Row], views: [MarkedView], grouping: Grouping) -> Bool {
  rows.all_distinct(row => row.key) and every each in views {
    any row in rows { row.key == key_of(each.view, grouping) }
  }
}

spec fn are_rows_of(rows: [Row], views: [MarkedView], grouping: Grouping) -> Bool {
  cover(rows, views, grouping)
    and every row in rows { row.counts.are_of(views_in(row.key, views, grouping)) }
}

proof fn count_by_rows(
  rows: [Row],
  views: [MarkedView],
  grouping: Grouping,
  is_counted: fn(MarkedView) -> Bool,
) {
  require cover(rows, views, grouping)
  decreases views.size

  claim rows.sum(
    row => views.count(each => key_of(each.view, grouping) == row.key and is_counted(each))
  ) == views.count(is_counted)

  if views.last() is some(last) {
    others = views[..views.size - 1]
    count_by_rows(rows, others, grouping, is_counted)
  }
}

proof fn column_adds_up(
  rows: [Row],
  views: [MarkedView],
  grouping: Grouping,
  column: fn(Row) -> Int,
  is_counted: fn(MarkedView) -> Bool,
) {
  require cover(rows, views, grouping)
  require every row in rows {
    column(row) == views_in(row.key, views, grouping).count(is_counted)
  }

  claim rows.sum(column) == views.count(is_counted)

  count_by_rows(rows, views, grouping, is_counted)
}

proof fn rows_add_up(rows: [Row], total: Counts, views: [MarkedView], grouping: Grouping) {
  require are_rows_of(rows, views, grouping), total.are_of(views)

  claim add_up_to(rows, total)

  column_adds_up(rows, views, grouping, row => row.counts.visits, each => each.entry_of is not none)
  column_adds_up(rows, views, grouping, row => row.counts.views, each => not each.is_robot)
  column_adds_up(rows, views, grouping, row => row.counts.robot_views, each => each.is_robot)
}

spec fn is_first(first: MarkedView, views: [MarkedView]) -> Bool {
  every each in views { not (each.view.time_order() < first.view.time_order()) }
}

proof fn one_is_first(views: [MarkedView]) {
  require views.size > 0
  decreases views.size

  claim any first in views { is_first(first, views) }

  if views.size > 1 { one_is_first(views[..views.size - 1]) }
}

spec fn is_name_from_first(name: RowName, views: [MarkedView], grouping: Grouping) -> Bool {
  any first in views {
    is_first(first, views) and name == name_from(first.view, grouping)
  }
}

spec fn have_names_from_first(rows: [Row], views: [MarkedView], grouping: Grouping) -> Bool {
  every row in rows {
    is_name_from_first(row.name, views_in(row.key, views, grouping), grouping)
  }
}

proof fn name_is_true(row: Row, views: [MarkedView], report: Report, grouping: Grouping) {
  spec own = views_in(row.key, views, grouping)

  require marks.are_of(views, report), is_name_from_first(row.name, own, grouping)

  claim is_named_by_first(row, report, grouping)

  prove any each in views { names_row(each.view, row, report, grouping) } by {
    prove every first in own {
      marks.has_view(report, view => is_earlier_in(row, view, first.view, grouping))
        == any each in views { is_earlier_in(row, each.view, first.view, grouping) }
    } by {
      marks.have_the_same_views(
        views,
        report,
        view => is_earlier_in(row, view, first.view, grouping),
      )
    }
  }

  marks.have_the_same_views(views, report, view => names_row(view, row, report, grouping))
}
