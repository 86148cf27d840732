// The move that the page suggests, which is the one that it would make at its best.
import ./holding
import ./reply
import ./rules { Move }
import ./session

pub var suggested: Move? = none

pub action find() {
  restart if running

  holding.forget_refusal()
  if session.can_play {
    @suggested = await reply.think(session.position, :unblinking)
  }
}

// A hint that's still on its way goes too.
pub fn forget() {
  find.stop()
  @suggested = none
}
