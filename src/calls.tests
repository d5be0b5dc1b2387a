fn confirms(lines: [Str], ending: Ending = :finished) -> Bool {
  callee = Callee { role: :person, name: "Ada", phone: "100" }
  signals = lines.filter_map(line => parse_signal(line))
  Call { line: 1, callee, started: Moment.epoch(), signals }.confirms(ending)
}

test "a person who presses 1 confirms, whatever else the dialer prints" {
  expect confirms(["ringing", "human\r", "key 5", " key 1"])
}

test "an answering machine never confirms, however late it's recognized" {
  expect not confirms(["machine", "key 1"])
  expect not confirms(["human", "key 1", "machine"])
  expect not confirms(["key 1"])
  expect not confirms(["human", "key 1"], each(:hung_up, :dialer_failed, :lost))
}

test "picking up isn't enough, and asking for help outweighs a 1" {
  expect not confirms(["human"])
  expect not confirms(["human", "key 11"])
  expect not confirms(["human", "key 1", "key 9"])
}
