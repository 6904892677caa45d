// The whole job, from events to sessions.
import ./events { Events }
import ./holders
import ./pauses { Pause }
import ./sessions { Session }

pub fn stitch(take log: Events, pause: Pause) -> List<Session> {
  // A log has only one sorted order, so the order of its lines is forgotten here.
  log.views.sort()
  log.signs.sort()

  sessions.cut(holders.attribute(log.views, log.signs, pause), pause)
}
