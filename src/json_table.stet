// A table for programs: one JSON object on a line for each row.
import format { Flat }
import io
import json { Json }
import time { Date }
import ./counts { Counts }
import ./tables { Row, Table }

type Line = day(DayLine) | page(PageLine) | total(Counts)

Line is Json { tag = :member("type") }

data DayLine { day: Date, counts: Flat<Counts> }
data PageLine { page: Text, counts: Flat<Counts> }

fn row_line(row: Row) -> Line {
  match row.name {
    :day(day) => :day(DayLine { day, counts: Flat(row.counts) })
    :page(page) => :page(PageLine { page, counts: Flat(row.counts) })
  }
}

pub fn write(totals: Table, add: fn([u8]) fails io.Error) {
  for row in totals.rows { add("{json.encode(row_line(row))}\n") }
  add("{json.encode(Line.total(totals.total))}\n")
}
