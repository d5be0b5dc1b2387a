// The order in which messages were sent, which holds whatever the clock does. Each has a stamp.
// That's the time it was sent, unless the clock was behind an earlier message's stamp.

pub fn next_stamp(latest: Moment?, now: Moment) -> Moment {
  claim result >= now

  if latest is some(last) { max(now, last + 1us) } else { now }
}

// Where a message stands among all that the worker has already applied.
pub type Order =
  | in_turn   // It was sent after all of that.
  | by_clock  // It's read late, and the clock's times show what came after it.
  | unknown   // It's read late, and the clock has been set back.

// All that's known of when a message was sent. Both times are as the clock showed them.
pub data Arrival { sent_at: Moment, read_at: Moment, order: Order }

// It's for what the worker sees as it happens, such as a 9 on a call.
pub fn Arrival.new(now: Moment) -> Arrival {
  Arrival { sent_at: now, read_at: now, order: :in_turn }
}

// Returns the time that the message counts as of. The clock may have been set back since it was
// sent.
pub fn Arrival.at(self) -> Moment { min(@sent_at, @read_at) }

// Each of these compares the message with something that the worker already has, dated `other`.
pub fn Arrival.precedes(self, other: Moment) -> Bool { @compare(other) is :earlier }
pub fn Arrival.follows(self, other: Moment) -> Bool { @compare(other) is :later }

pub fn Arrival.may_precede(self, other: Moment) -> Bool {
  @compare(other) is :earlier | :maybe_earlier
}

type Comparison = earlier | maybe_earlier | maybe_later | later

// A time after `read_at` comes from a clock that has been set back since, so it settles nothing.
fn Arrival.compare(self, other: Moment) -> Comparison {
  match @order {
    :in_turn => :later
    :unknown => :maybe_earlier
    :by_clock if @at() < other => if other < @read_at { :earlier } else { :maybe_earlier }
    :by_clock => if other < @sent_at <= @read_at { :later } else { :maybe_later }
  }
}

// The clock can be believed, and shows that the message was waiting to be read at this moment.
pub spec fn Arrival.was_waiting_at(self, moment: Moment) -> Bool {
  @order is :by_clock and @sent_at < moment < @read_at
}

// It's read late, and the clock either shows that it's older than this moment or can't be believed.
pub spec fn Arrival.may_be_older_than(self, moment: Moment) -> Bool {
  @order is :unknown or (@order is :by_clock and min(@sent_at, @read_at) < moment)
}

// What the worker has applied. It's saved with the desk.
pub data Stamps {
  latest: Moment? = none,
  last_out_of_step: Moment? = none,  // the latest that the desk knows by another time
}

// Counts a message as applied at `now`.
pub fn Stamps.place(edit self, stamp: Moment, sent_at: Moment, now: Moment) -> Arrival {
  claim result.sent_at == sent_at and result.read_at == now and result.at() == min(sent_at, now)
  claim (result.order is :in_turn) == not (old @latest is some(last) and stamp <= last)
  claim @latest == if result.order is :in_turn { stamp } else { old @latest }

  var arrival = Arrival { sent_at, read_at: now, order: :in_turn }
  if stamp != arrival.at() { @last_out_of_step = max(stamp, @last_out_of_step else stamp) }
  if @latest is some(last) and stamp <= last {
    arrival.order = if @last_out_of_step is some(odd) and stamp <= odd {
      :unknown
    } else {
      :by_clock
    }
  } else {
    @latest = stamp
  }

  arrival
}

// Gives a place to something that the worker has seen for itself, so that a message that was
// already on its way isn't taken to follow it.
pub fn Stamps.mark(edit self, now: Moment) { _ = @place(next_stamp(@latest, now), now, now) }
