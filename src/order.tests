import ./samples { at }

// The message is read at 09:30.
fn compared(order: Order, sent: Str, other: Str) -> Comparison {
  Arrival { sent_at: at(sent), read_at: at("09:30"), order }.compare(at(other))
}

test compared {
  :in_turn, "09:10", "09:20"  => :later
  :unknown, "09:10", "09:00"  => :maybe_earlier
  :by_clock, "09:10", "09:00" => :later
  :by_clock, "09:10", "09:10" => :maybe_later
  :by_clock, "09:10", "09:20" => :earlier
  :by_clock, "09:10", "09:30" => :maybe_earlier
  :by_clock, "09:40", "09:20" => :maybe_later
  :by_clock, "09:40", "09:35" => :maybe_earlier
}
