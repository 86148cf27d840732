// The move that the page suggests, which is the one that it would make at its best.
import ./holding
import ./reply
import ./rules { Move }
import ./session

pub var suggested: Move? = none

pub action find() {
  restart if running

  holding.forget_refusal()
  if session.can_play {
    @suggested = await reply.think(session.position, :unblinking)
  }
}

pub fn forget() { @suggested = none }
