// Slows down a player who sends too much. Their requests are delayed and never refused, since one
// of them may be a block, or a wish to be invisible.
import tasks
import server/listener
import server/rate { Rate }
import ./names { Name }

// For requests that can cause work for every friend of a whole party.
pub const announcements = Rate { name: "announcements", n: 5, per: 1s, burst: 50 }

// For the rest. The burst has room for full lists of friends and blocks.
pub const other_requests = Rate { name: "other requests", n: 100, per: 1s, burst: 2500 }

// These are refused and not delayed, since each one that waited would hold a connection.
const sign_ins = Rate { name: "sign-ins", n: 2, per: 1s, burst: 20 }

pub fn may_sign_in(player: Name) -> Bool { rate.spend(sign_ins, player, 1) }

// The count is the player's and not the connection's, so reconnecting doesn't reset it. A request
// that's no longer wanted stops waiting, and isn't counted.
pub fn wait_for_turn(
  edit connection: listener.Connection,
  limit: Rate,
  player: Name,
  is_wanted: fn() -> Bool,
) {
  while is_wanted() and not rate.spend(limit, player, 1) {
    connection.flush()
    delay = Duration.from_ms(rate.remaining(limit, player).wait_ms)
    if tasks.sleep(delay) is not :woke { fail listener.EndReason.draining }
  }
}
