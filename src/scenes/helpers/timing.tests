// Racing two requests, and letting time pass.
import tasks
import server/scenarios { Reply, kill, set_peer, start, wait }

// In `race`, the rival wins with the longest of these leads, and loses with the shortest.
pub const leads = List.filled_by(61, step => 5ms * (step - 30))

// Starts `rival` ahead of `request` by `lead`, and returns the request's reply and then the
// rival's. The database is slow meanwhile, so each lead shifts one call's statements along the
// other's by less than a statement takes.
pub fn race(
  lead: Duration,
  request: fn() -> Reply,
  rival: concurrent fn() -> Reply,
) -> (Reply, Reply) {
  set_peer("sql", :slow(10ms))
  replies = tasks.all(
    () => {
      wait(max(lead, 0s))
      request()
    },
    () => {
      wait(max(-lead, 0s))
      rival()
    },
  )
  set_peer("sql", :ok)
  replies
}

// Time passes quickest while the server is off.
pub fn skip_time(duration: Duration) {
  kill()
  wait(duration)
  start([])
}

// How many requests a generated test sends at once.
pub type Burst = Int where 1 <= it <= 6
