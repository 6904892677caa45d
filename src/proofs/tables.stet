// The lemmas behind the claims in tables.stet.
part of tables

// Each view has just one row.
spec fn cover(rows: [Row], views: [MarkedView], grouping: Grouping) -> Bool {
  rows.all_distinct(row => row.key(grouping)) and every each in views {
    any row in rows { row.key(grouping) == key_of(each.view, grouping) }
  }
}

spec fn are_rows_of(rows: [Row], views: [MarkedView], grouping: Grouping) -> Bool {
  cover(rows, views, grouping) and every row in rows {
    row.counts.are_of(views.filter(each => key_of(each.view, grouping) == row.key(grouping)))
  }
}

proof fn count_by_rows(
  rows: [Row],
  views: [MarkedView],
  grouping: Grouping,
  is_counted: fn(MarkedView) -> Bool,
) {
  require cover(rows, views, grouping)
  decreases views.size

  claim rows.sum(
    row => views.count(
      each => key_of(each.view, grouping) == row.key(grouping) and is_counted(each)
    )
  ) == views.count(is_counted)

  if views.last() is some(last) {
    others = views[..views.size - 1]
    count_by_rows(rows, others, grouping, is_counted)
    prove rows.sum(
      row => views.count(
        each => key_of(each.view, grouping) == row.key(grouping) and is_counted(each)
      )
    )
      == rows.sum(
        row => others.count(
          each => key_of(each.view, grouping) == row.key(grouping) and is_counted(each)
        )
      ) + rows.count(row => row.key(grouping) == key_of(last.view, grouping) and is_counted(last))
  }
}

proof fn column_adds_up(
  rows: [Row],
  views: [MarkedView],
  grouping: Grouping,
  column: fn(Row) -> Int,
  is_counted: fn(MarkedView) -> Bool,
) {
  require cover(rows, views, grouping)
  require every row in rows {
    column(row)
      == views.filter(each => key_of(each.view, grouping) == row.key(grouping)).count(is_counted)
  }

  claim rows.sum(column) == views.count(is_counted)

  count_by_rows(rows, views, grouping, is_counted)
}

proof fn rows_add_up(rows: [Row], total: Counts, views: [MarkedView], grouping: Grouping) {
  require are_rows_of(rows, views, grouping), total.are_of(views)

  claim add_up_to(rows, total)

  column_adds_up(rows, views, grouping, row => row.counts.visits, each => each.entry_of is not none)
  column_adds_up(rows, views, grouping, row => row.counts.views, each => not each.is_robot)
  column_adds_up(rows, views, grouping, row => row.counts.robot_views, each => each.is_robot)
}

spec fn is_first_path(label: Label, views: [MarkedView]) -> Bool {
  any first in views {
    label == :page(pages.name_of(first.view.page))
      and every each in views { not (each.view.time_order() < first.view.time_order()) }
  }
}

spec fn merged_into(row: Row, views: [MarkedView]) -> [MarkedView] {
  views.filter(each => key_of(each.view, :merged_page) == row.key(:merged_page))
}

spec fn have_first_paths(rows: [Row], views: [MarkedView]) -> Bool {
  every row in rows { is_first_path(row.label, merged_into(row, views)) }
}

proof fn name_is_true(row: Row, views: [MarkedView], report: Report) {
  require marks.are_of(views, report), is_first_path(row.label, merged_into(row, views))

  claim is_named_by_first(row, report)

  prove any each in views { names_row(each.view, row, report) } by {
    prove every first in merged_into(row, views) {
      marks.has_view(report, view => is_earlier_in(row, view, first.view))
        == any each in views { is_earlier_in(row, each.view, first.view) }
    } by {
      marks.have_the_same_views(views, report, view => is_earlier_in(row, view, first.view))
    }
  }

  marks.have_the_same_views(views, report, view => names_row(view, row, report))
}
