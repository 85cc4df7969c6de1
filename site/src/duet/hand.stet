// Which move the turner's hand makes, and when, whether it's the player's or Ama's.
part of duet

fn Duet.make_players_move(edit self) -> Note? {
  claim @keeps_taste(old self, result)
  claim if @role != :turner or old @requests.is_empty() {
    result is none and identical(self, old self)
  }

  if @role != :turner { return none }
  move = try @requests.waiting.first()?.move
  note = try @reach(move)

  // A turn that a fill has kept waiting is hurried, so that the next blow can still be on time.
  if move == :turn and @last_move != :turn and @ear.last_turn is some(asked) {
    @mortar.snatch(max(@now, asked + move.length - mortar.withdraw_ms))
  }

  @last_move = move
  note
}

fn Duet.make_partners_move(edit self, planned: Move) -> Note? {
  proved require planned != :pinch

  // Her move is a pinch just if that's the first that's waiting, and there's room for it. With less
  // room, a taste doesn't keep a splash from dry dough.
  spec is_taste_first = old @requests.waiting.first()?.move == :pinch
  claim if result?.sound is some(:hand(move, _)) and @rhythm.forecast() is some(it) {
    (move == :pinch) == (is_taste_first and @now + 240 <= it.earliest())
      and if is_taste_first
          and old (@requests.waiting.size == 1 and @mortar.dough.is_dry())
          and @now + 190 <= it.earliest() {
            move is :pinch | :splash
          }
  }

  forecast = try @rhythm.forecast()
  if @mortar.first.swing is not none or @mortar.second.swing is not none { return none }

  room = forecast.earliest() - @now
  asked = @requests.next_for_ama(room)
  wanted = asked else (if @mortar.dough.is_dry() { Move.splash } else { planned })
  @reach(try partner.move_that_fits(wanted, room))
}

// Puts the turner's hand in, whoever she is. Returns none if the way isn't open.
fn Duet.reach(edit self, move: Move) -> Note? {
  proved require @role == :turner
    or (@rhythm.forecast() is some(it) and @now + move.length + 40 <= it.earliest())

  if not @mortar.reach(move, @now) { return none }
  @requests.meet(move, @mortar.dough, @now)
  Note { at: @now, part: :turner, sound: :hand(move, @mortar.dough.feel()) }
}

// While Ama is listening for a beat she can't risk her hand, so she answers a taste at once.
fn Duet.answer_without_pinch(edit self) {
  claim identical(self, Duet { ..old self, requests: @requests })
  claim if @role == :turner { identical(@requests, old @requests) }

  if @role != :turner and @requests.has(:pinch) and @rhythm.current(@now) is none {
    @requests.meet(:pinch, @mortar.dough, @now)
  }
}

// Whether a taste is waiting just as it was before, unless that note is its pinch, which answers
// it.
spec fn Duet.keeps_taste(self, before: Duet, played: Note?) -> Bool {
  if played?.sound is some(:hand(:pinch, _)) {
    before.requests.has(:pinch) and not @requests.has(:pinch) and @requests.answer?.at == @now
  } else {
    @requests.has(:pinch) == before.requests.has(:pinch)
      and @requests.answer == before.requests.answer
  }
}
