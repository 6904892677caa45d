// Cuts each visitor's page views into sessions.
import ./events { View }
import ./holders { HeldView, Visitor }
import ./pauses { Pause, is_long_pause }

// One visitor's views, in order of time.
pub data Session { views: List<HeldView> } where not views.is_empty()

pub fn Session.visitor(self) -> Visitor { @views[0].visitor() }
pub fn Session.entry(self) -> read View { @views[0].view }
pub fn Session.exit(self) -> read View { @views[@views.size - 1].view }
pub fn Session.duration(self) -> Duration { @exit().time - @entry().time }

// Cuts one visitor's views, which are in order of time.
fn cut_at_pauses(views: [HeldView], pause: Pause) -> List<Session> {
  var sessions = List<Session>(), start = 0
  for end in 1..=views.size {
    if end == views.size or is_long_pause(views[end - 1].view.time, views[end].view.time, pause) {
      sessions.push(Session { views: copy views[start..end] })
      start = end
    }
  }

  sessions
}

// Returns everyone's sessions, in the order that they began.
pub fn cut(take views: List<HeldView>, pause: Pause) -> List<Session> {
  views.sort_by(held => held.view.time_order())
  var sessions = List<Session>()
  for _, group in views.group_by(held => held.visitor()) {
    sessions.append(cut_at_pauses(group, pause))
  }

  sessions.sort_by(session => session.entry().time_order())
  sessions
}
