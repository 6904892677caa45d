// Cuts each visitor's page views into sessions.
import ./events { Id, View }
import ./holders { HeldView, Visitor }
import ./pauses { Pause, is_long_pause }

// One visitor's views, in order of time.
pub type Session { pub readonly views: List<HeldView> } where not views.is_empty()
  claim every held in @views { held.visitor() == @views[0].visitor() }
  claim every j in 0..@views.size {
    every i in 0..j { @views[i].view.time <= @views[j].view.time }
  }

// Two different accounts never share a session.
pub proof fn accounts_are_kept_apart(session: Session, a: HeldView, b: HeldView) {
  require session.views.has(a), session.views.has(b)

  claim if a.holder is :known(_, first) {
    b.holder is :known(_, second) and first.account == second.account
  }
}

pub fn Session.visitor(self) -> Visitor { @views[0].visitor() }

// Returns none for an anonymous session.
pub fn Session.account(self) -> Id? {
  if @visitor() is :account(name) { name } else { none }
}

pub fn Session.entry(self) -> read View {
  claim any held in @views { held.view == result }
  claim every held in @views { result.time <= held.view.time }

  @views[0].view
}

pub fn Session.exit(self) -> read View {
  claim any held in @views { held.view == result }
  claim every held in @views { result.time >= held.view.time }

  @views[@views.size - 1].view
}

pub fn Session.duration(self) -> Duration {
  claim every a in @views {
    every b in @views { b.view.time - a.view.time <= result }
  }

  claim any a in @views {
    any b in @views { b.view.time - a.view.time == result }
  }

  @exit().time - @entry().time
}

// The sessions are in the order that they began.
pub spec fn are_listed_by_start(sessions: [Session]) -> Bool {
  every at in 1..sessions.size { sessions[at - 1].entry().time <= sessions[at].entry().time }
}

pub spec fn times_in(sessions: [Session], view: View) -> Int {
  sessions.sum(session => session.views.count(held => held.view == view))
}

// The views are in order of time, with no long pause between them.
pub spec fn is_unbroken(views: [HeldView], pause: Pause) -> Bool {
  every at in 1..views.size { 0s <= views[at].view.time - views[at - 1].view.time < pause }
}

// No view in one is within a pause of a view in the other.
pub spec fn are_far_apart(a: [HeldView], b: [HeldView], pause: Pause) -> Bool {
  every first in a {
    every second in b {
      second.view.time - first.view.time >= pause or first.view.time - second.view.time >= pause
    }
  }
}

// A visitor only has two sessions if there's a long pause between them.
pub spec fn are_cut_only_at_pauses(sessions: [Session], pause: Pause) -> Bool {
  every j in 0..sessions.size {
    every i in 0..j {
      sessions[i].visitor() != sessions[j].visitor()
        or are_far_apart(sessions[i].views, sessions[j].views, pause)
    }
  }
}

fn cut_at_pauses(views: [HeldView], pause: Pause) -> List<Session> {
  proved require every held in views { held.visitor() == views[0].visitor() }
  proved require every j in 0..views.size {
    every i in 0..j { views[i].view.time <= views[j].view.time }
  }

  claim every session in result { is_unbroken(session.views, pause) }
  claim are_cut_only_at_pauses(result, pause)
  claim every session in result {
    every held in session.views { views.has(held) }
  }

  claim every view: View {
    times_in(result, view) == views.count(held => held.view == view)
  }

  var sessions = List<Session>(), start = 0
  for at in 0..views.size {
    invariant start <= at and (at < views.size or start == at)
    invariant every session in sessions {
      every held in session.views {
        every later in start..views.size { views[later].view.time - held.view.time >= pause }
      }
    }

    invariant is_unbroken(views[start..min(at + 1, views.size)], pause)
    invariant every view: View {
      times_in(sessions, view) == views[..start].count(held => held.view == view)
    }

    end = at + 1
    if end == views.size or is_long_pause(views[at].view.time, views[end].view.time, pause) {
      sessions.push(Session { views: copy views[start..end] })
      start = end
    }
  }

  sessions
}

// Returns everyone's sessions, in the order that they began.
pub fn cut(take views: List<HeldView>, pause: Pause) -> List<Session> {
  claim every view: View {
    times_in(result, view) == (old views).count(held => held.view == view)
  }

  claim every session in result { is_unbroken(session.views, pause) }
  claim are_cut_only_at_pauses(result, pause)
  claim are_listed_by_start(result)
  claim every session in result {
    every held in session.views { (old views).has(held) }
  }

  views.sort_by(held => held.view.time_order())
  var sessions = List<Session>()
  by_visitor = views.group_by(held => held.visitor())
  spec groups = by_visitor.entry_list()
  for at, visitor in by_visitor.keys() {
    invariant every session in sessions { is_unbroken(session.views, pause) }
    invariant are_cut_only_at_pauses(sessions, pause)
    invariant every session in sessions {
      every later in at..groups.size { session.visitor() != groups[later].key }
    }

    invariant every session in sessions {
      every held in session.views { views.has(held) }
    }

    invariant every view: View {
      times_in(sessions, view)
        == groups[..at].sum(group => group.value.count(held => held.view == view))
    }

    prove identical(by_visitor[visitor], groups[at].value)
    sessions.append(cut_at_pauses(by_visitor[visitor], pause))
  }

  prove every view: View {
    times_in(sessions, view) == views.count(held => held.view == view)
  } by {
    sum_by_groups(views, held => held.visitor(), by_visitor, held => Int(held.view == view))
  }

  sessions.sort_by(session => session.entry().time_order())
  sessions
}
