// The order in which messages were sent, which holds whatever the clock does. Each has a stamp.
// That's the time it was sent, unless the clock was behind an earlier message's stamp.
import ./schedule { Span }

pub data Sent { at: Moment, stamp: Moment }

pub fn next_stamp(latest: Moment?, now: Moment) -> Moment {
  claim result >= now

  if latest is some(last) { max(now, last + 1us) } else { now }
}

// Where a message stands among all that the worker has already applied.
pub type Order =
  | in_turn   // It was sent after all of that.
  | by_clock  // It's read late, and the clock's times show what came after it.
  | unknown   // It's read late, and the clock has been set back.

// Whether a message from `sent` may be older than what the worker has from `other`.
pub fn Order.may_precede(self, sent: Moment, other: Moment) -> Bool {
  match self {
    :in_turn => false
    :by_clock => sent < other
    :unknown => true
  }
}

// Whatever the worker has from within this span is known to be later than the message.
pub fn Order.unread(self, sent: Moment, now: Moment) -> Span {
  Span { from: sent, to: if self is :by_clock { now } else { sent } }
}

// What the worker has applied. It's saved with the desk.
pub data Stamps {
  latest: Moment? = none,
  last_out_of_step: Moment? = none,  // the latest that the desk knows by another time
}

// Counts a message as applied at `now`.
pub fn Stamps.place(edit self, sent: Sent, now: Moment) -> Order {
  claim (result is :in_turn) == not (old @latest is some(last) and sent.stamp <= last)
  claim @latest == if result is :in_turn { sent.stamp } else { old @latest }

  if sent.stamp != min(sent.at, now) {
    @last_out_of_step = max(sent.stamp, @last_out_of_step else sent.stamp)
  }

  if @latest is some(last) and sent.stamp <= last {
    return if @last_out_of_step is some(odd) and sent.stamp <= odd { :unknown } else { :by_clock }
  }

  @latest = sent.stamp
  :in_turn
}

// Gives a place to something that the worker has seen for itself, so that a message that was
// already on its way isn't taken to follow it.
pub fn Stamps.mark(edit self, now: Moment) {
  _ = @place(Sent { at: now, stamp: next_stamp(@latest, now) }, now)
}
