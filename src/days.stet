// Which day a moment falls on, by the clocks of a time zone.
import time { Date, Timestamp, max_millis, min_millis }
import zone { Zone }

pub data OutOfRange { time: Moment }

pub OutOfRange is Shown {
  fn text(self) -> Text {
    "the page view at {Timestamp.of(@time)} has a date outside the years 0 to 9999 in this zone"
  }
}

// What the zone's clocks show, as if they were UTC's.
fn on_clocks(moment: Moment, clocks: Zone) -> Moment {
  moment + 1s * clocks.offset_at(moment).seconds
}

pub fn has_date(moment: Moment, clocks: Zone) -> Bool {
  min_millis <= on_clocks(moment, clocks).ms() <= max_millis
}

// Ask `has_date` first, since a date that's out of range comes back as the nearest that isn't.
pub fn date_of(moment: Moment, clocks: Zone) -> Date { time.date(on_clocks(moment, clocks)) }
