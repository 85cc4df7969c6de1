fn asking_for(moves: [Move]) -> Requests {
  var requests = Requests()
  for move in moves { requests.add(move, 0) }
  requests
}

test "a move waits once, unless a turn comes between, and a taste waits once even then" {
  requests = asking_for([:splash, :pinch, :splash, :turn, :splash, :pinch, :turn])
  expect requests.waiting.map(it => it.move) == [:splash, :pinch, :turn, :splash]
}

test "a move meets only the first request for it" {
  var requests = asking_for([:splash, :turn, :splash])
  for move in [Move.quick_turn, :splash] { requests.meet(move, Dough(), 0) }
  expect requests == asking_for([:turn, :splash])
}

test "Ama passes over a pinch that won't fit" {
  requests = asking_for([:pinch, :splash])
  expect requests.next_for_ama(240) == Move.pinch and requests.next_for_ama(239) == Move.splash
}

test "a taste is overdue three seconds after its first press, and its answer stands for three" {
  var requests = Requests()
  expect requests.tasting(0) == :idle
  for now in [100, 2000] { requests.add(:pinch, now) }
  expect requests.tasting(3099) == :just_asked and requests.tasting(3100) == :overdue
  requests.meet(:pinch, Dough(), 4000)
  requests.add(:pinch, 5000)
  expect requests.tasting(6999) == :answered(:just_enough) and requests.tasting(7000) == :just_asked
}
