// The whole job, from events to sessions.
import ./events { Events }
import ./holders
import ./pauses { Pause }
import ./robots { Robot, RunLength }
import ./sessions { Session }

pub data Rules { pause: Pause, robot_run: RunLength }

// Sessions are in the order that they began, and robots by cookie and then by time.
pub data Report { sessions: List<Session>, robots: List<Robot> }

pub fn stitch(take log: Events, rules: Rules) -> Report {
  // A log has only one sorted order, so the order of its lines is forgotten here.
  log.views.sort()
  log.signs.sort()

  // Robots go first, so that a page which refreshes itself can't link two people's sittings.
  traffic = robots.set_aside(log.views, rules.robot_run)
  held = holders.attribute(traffic.human, log.signs, rules.pause)
  Report { sessions: sessions.cut(held, rules.pause), robots: traffic.robots }
}
