// Cuts each visitor's page views into sessions.
import ./events { View }
import ./holders { HeldView, Visitor }
import ./pauses { Pause, is_long_pause }

// One visitor's views, in order of time.
pub data Session { views: List<HeldView> } where not views.is_empty()

pub fn Session.visitor(self) -> Visitor { @views[0].visitor() }
pub fn Session.entry(self) -> read View { @views[0].view }
pub fn Session.exit(self) -> read View { @views[@views.size - 1].view }
pub fn Session.duration(self) -> Duration { @exit().time - @entry().time }

pub spec fn times_in(sessions: [Session], view: View) -> Int {
  sessions.sum(session => session.views.count(held => held.view == view))
}

// Cuts one visitor's views, which are in order of time.
fn cut_at_pauses(views: [HeldView], pause: Pause) -> List<Session> {
  claim every view: View {
    times_in(result, view) == views.count(held => held.view == view)
  }

  var sessions = List<Session>(), start = 0
  for at in 0..views.size {
    invariant start <= at and (at < views.size or start == at)
    invariant every view: View {
      times_in(sessions, view) == views[..start].count(held => held.view == view)
    }

    end = at + 1
    if end == views.size or is_long_pause(views[at].view.time, views[end].view.time, pause) {
      sessions.push(Session { views: copy views[start..end] })
      start = end
    }
  }

  sessions
}

// Returns everyone's sessions, in the order that they began.
pub fn cut(take views: List<HeldView>, pause: Pause) -> List<Session> {
  claim every view: View {
    times_in(result, view) == (old views).count(held => held.view == view)
  }

  views.sort_by(held => held.view.time_order())
  var sessions = List<Session>()
  by_visitor = views.group_by(held => held.visitor())
  spec groups = by_visitor.entry_list()
  for at, visitor in by_visitor.keys() {
    invariant every view: View {
      times_in(sessions, view)
        == groups[..at].sum(group => group.value.count(held => held.view == view))
    }

    prove identical(by_visitor[visitor], groups[at].value)
    sessions.append(cut_at_pauses(by_visitor[visitor], pause))
  }

  prove every view: View {
    times_in(sessions, view) == views.count(held => held.view == view)
  } by {
    sum_by_groups(views, held => held.visitor(), by_visitor, held => Int(held.view == view))
  }

  sessions.sort_by(session => session.entry().time_order())
  sessions
}
