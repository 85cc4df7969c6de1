import ./dough
import ./taste { Answer }

// Which pestle or move made a note.
type Kind = first | second | turn | quick_turn | splash | pinch | tap

fn kind_of(note: Note) -> Kind {
  match note.sound {
    :blow(blow) => if blow.pestle == :first { :first } else { :second }
    :hand(move, _) => move_kind(move)
    :tap => :tap
  }
}

table move_kind(move: Move) -> Kind {
  :turn       => :turn
  :quick_turn => :quick_turn
  :splash     => :splash
  :pinch      => :pinch
}

// The time and kind of each note in a run of ticks, the first of which ended at `start`.
data Heard { start: Int, notes: List<(Int, Kind)> = [] }

fn Heard.since_start(self) -> List<(Int, Kind)> { @notes.map(((at, kind)) => (at - @start, kind)) }

fn Heard.kinds(self) -> List<Kind> { @notes.map(((_, kind)) => kind) }

fn Heard.times(self, wanted: Kind) -> List<Int> {
  @notes.filter(((_, kind)) => kind == wanted).map(((at, _)) => at)
}

// Ticks for that long. The player lingers for the first `hold` ms, and asks for each fill that many
// ms in.
fn Duet.run(edit self, ms: Int, hold: Int = 0, fills: [(Int, Move)] = []) -> Heard {
  var heard = Heard { start: @now + tick_ms }
  for time in 0..ms by tick_ms {
    @set_lingering(time < hold)
    for (at, move) in fills {
      if at == time { @ask_for(move) }
    }

    for note in @tick() { heard.notes.push((note.at, kind_of(note))) }
  }

  heard
}

// Plays the player's main move before each gap, and returns what's heard in the last one.
fn Duet.play(edit self, gaps: [Int], hold: Int = 0, fills: [(Int, Move)] = []) -> Heard {
  var heard = Heard { start: @now + tick_ms }
  for gap in gaps {
    if @role == :turner { @ask_for(:turn) } else { @pound(point.middle) }
    heard = @run(gap, hold: hold, fills: fills)
  }

  heard
}

fn as_role(role: Role) -> Duet {
  var duet = Duet()
  duet.take_role(role)
  duet
}

fn with_kofi(role: Role) -> Duet {
  var duet = as_role(role)
  duet.set_kofi(true)
  duet
}

test "the partner stays out until she has heard three blows, and then turns between them" {
  var duet = Duet()
  expect duet.play([800]).notes == [(5, :first)]
  expect duet.play([800]).notes == [(805, :first)]
  expect duet.play([800]).notes == [(1605, :first), (2005, :turn)]
  expect duet.run(10_000).notes == []
}

test "as the blows get faster, she goes from turns to quick turns, and then to the rim" {
  (gap, at, kind) = each(
    (480, 1205, Kind.turn),
    (470, 1180, Kind.quick_turn),
    (300, 755, Kind.quick_turn),
    (290, 730, Kind.tap),
  )

  var duet = Duet()
  expect duet.play([gap, gap, gap]).notes[1] == (at, kind)
}

test "she turns in the long gap of a limping rhythm, and taps in the short one" {
  var duet = Duet()
  expect duet.play([900, 250, 900, 250, 900]).notes == [(2305, :first), (2755, :turn)]
  expect duet.play([250]).notes == [(3205, :first), (3330, :tap)]
}

test "she keeps out of a gap that would be long enough if the player were steadier" {
  var duet = Duet()
  expect duet.play([900, 900, 900, 200, 900, 400, 150, 400, 400]).notes.last() == (4955, :tap)
}

test "a blow that comes too soon waits for her to snatch her hand away" {
  var duet = Duet()
  expect duet.play([800, 800, 420]).notes == [(1605, :first), (2005, :turn)]
  expect duet.play([100]).notes == [(2080, :first)]
}

test "a blow that had to wait is still a beat from when it was pressed" {
  var duet = Duet()
  _ = duet.play([800, 800, 450, 800, 800, 450])
  expect duet.play([800]).notes == [(4160, :first), (4505, :turn)]
  expect duet.rhythm.gaps == [800, 800, 450, 800, 800, 450]

  // She has heard long, long, short twice, so her hand is out of the way of the third short one.
  expect duet.play([800, 450]).notes == [(5705, :first), (5930, :quick_turn)]
  expect duet.play([800]).notes[0] == (6155, :first)
}

test "a listener who takes the pestle has to wait for Ama's hand too" {
  var duet = as_role(:listener)
  expect duet.run(2110).notes.last() == (2100, :turn)
  duet.take_role(:pounder)
  expect duet.play([200]).notes == [(2170, :first)]
}

test "she splashes when she's asked to, in a gap that's long enough" {
  var duet = Duet()
  duet.ask_for(:splash)
  expect duet.play([320, 320, 320]).notes == [(645, :first), (805, :quick_turn)]
  _ = duet.run(3000)
  expect duet.play([800, 800, 800]).notes.last() == (5965, :splash) and duet.requests.is_empty()
}

test "the partner pounds between the player's turns, and rests if they stop" {
  var duet = as_role(:turner)
  expect duet.play([900]).notes == [(5, :turn), (355, :first)]
  expect duet.play([900, 900]).notes == [(1805, :turn), (2255, :first)]
  expect duet.run(10_000).notes == [(3155, :first), (4055, :first), (4955, :first)]
}

test "the partners hold both pestles for as long as the player's hand stays in" {
  var duet = with_kofi(:turner)
  expect duet.play([60_000], hold: 60_000).notes == [(5, :turn)]
  expect duet.mortar.is_holding(:first) and duet.mortar.is_holding(:second)
  expect duet.run(5000).notes == [(60175, :first)]
}

test "a partner leaves out a blow that would come just after a held one, and keeps the next" {
  var duet = with_kofi(:turner)
  _ = duet.play([800, 800, 800, 800])
  expect duet.play([1000], hold: 1000).notes == [(3205, :turn)]
  expect duet.run(1300).notes == [(4375, :first), (4605, :second), (5205, :first), (5405, :second)]
}

test "Kofi waits until 0.1 s after a blow of Ama's that was held, and keeps no turn waiting" {
  var duet = with_kofi(:turner)
  for turns in 1..=12 {
    heard = duet.play([800], hold: 400).since_start()
    if turns >= 3 { expect heard == [(0, :turn), (570, :first), (670, :second)] }
  }
}

test "Kofi leaves out a blow that would have to wait into the last 0.1 s of its gap" {
  var duet = with_kofi(:turner)
  for turns in 1..=12 {
    blows = duet.play([600], hold: 300).since_start()[1..].list()
    if turns >= 3 { expect blows == [(470, :first)] }
  }
}

test "Kofi leaves out a blow that was held past its gap, and keeps his place in the next" {
  var duet = with_kofi(:turner)
  _ = duet.play([800, 800])
  for _ in 0..2 {
    expect duet.play([800]).since_start() == [(0, :turn), (400, :first), (600, :second)]
  }

  expect duet.play([1500], hold: 1000).since_start()
    == [(0, :turn), (1170, :first), (1400, :second)]
}

test "a blow of Kofi's that's held into the next turn lands only if that's 0.1 s before Ama's" {
  var duet = with_kofi(:turner)
  _ = duet.play([1000, 1000, 1000, 1000, 1000, 650])
  hold = each(130, 230, 235)
  expected: List<(Int, Kind)> = match hold {
    130 => [(0, :turn), (315, :second), (500, :first), (750, :second)]
    // His pestle is still rising as he swings.
    230 => [(0, :turn), (400, :second), (500, :first), (755, :second)]
    else => [(0, :turn), (500, :first), (750, :second)]
  }

  expect duet.play([1000], hold: hold).since_start() == expected
}

test "a turn that comes early ends the gap in which Kofi could have waited" {
  var duet = with_kofi(:turner)
  _ = duet.play([2400, 600, 2400, 600, 2400, 600, 1700])
  expect duet.play([600]).since_start() == [(0, :turn), (320, :first)]
}

test "Kofi doesn't give way to a blow that Ama is going to leave out" {
  var duet = with_kofi(:turner)
  _ = duet.play([440, 440, 440, 440])

  // Hers was planned for 760 ms, which is too soon after the one that was held.
  expect duet.play([1000], hold: 400).since_start() == [(0, :turn), (570, :first), (820, :second)]
}

test "Kofi waits for a fast pounder's blow, if he has room" {
  var duet = with_kofi(:pounder)
  _ = duet.play(List.filled(8, 280))
  for _ in 0..8 { expect duet.play([280]).since_start().has((100, :second)) }
}

test "Kofi leaves out a blow that the player's has just got ahead of, and keeps his next" {
  var duet = with_kofi(:pounder)
  _ = duet.play([900, 900, 900, 900, 900, 260])
  beat = duet.now + tick_ms
  expect duet.play([200]).since_start() == [(0, :first)]
  later = duet.run(500)
  expect later.times(:second) is [next] and is_on_time(next, beat + 300)
  expect later.times(:first) == []
}

test "the player's blow lands at once, even straight after Kofi's" {
  var duet = with_kofi(:pounder)
  _ = duet.play([900, 900])
  expect duet.play([305]).since_start() == [(0, :first), (300, :second)]
  expect duet.play([100]).since_start() == [(0, :first)]
}

test "Kofi lands 0.24 s after each of Esi's blows, from her third on" {
  var duet = with_kofi(:listener)
  blows = duet.run(30_000).times(:second)

  // In every eighth gap, Ama's tap takes the tick in which his swing would begin.
  late = List.filled_by(39, i => if i % 8 == 5 { 5 } else { 0 })
  expect blows == List.filled_by(39, i => 300 + 720 * (i + 2) + 240 + late[i])
}

test "a move that's asked for while the hand lingers is made without waiting for it to let go" {
  var duet = as_role(:turner)
  expect duet.play([1000], hold: 1000).notes == [(5, :turn)]
  duet.ask_for(:splash)
  expect duet.run(5000, hold: 5000).notes == [(1060, :splash)] and duet.mortar.is_holding(:first)
}

test "a hand that meets a pestle in the dough waits for it to be lifted" {
  var duet = as_role(:turner)
  expect duet.play([360]).notes == [(5, :turn), (355, :first)]
  expect duet.play([200]).notes == [(455, :turn)]
}

test "the player pounds as fast as she likes, and Kofi leaves out what he must" {
  var duet = with_kofi(:pounder), kofis = List<Int>()
  for _ in 0..12 {
    heard = duet.play([150])
    expect heard.times(:first).size == 1
    kofis.append(heard.times(:second))
  }

  expect kofis == [425, 875, 1325, 1775]
}

test "both pestles keep their places in the gaps round a fill" {
  (fill, after) = each((Move.quick_turn, 200), (Move.quick_turn, 600), (Move.splash, 600))
  var duet = with_kofi(:turner)
  _ = duet.play([800, 800])
  for turns in 3..=16 {
    if turns % 4 == 0 {
      expect duet.play([800], fills: [(after, fill)]).times(move_kind(fill)).size == 1
    } else {
      expect duet.play([800]).since_start()[1..] == [(400, :first), (600, :second)]
    }
  }
}

test "Ama lands halfway through a gap that has a late fill, and through those after it" {
  fill = each(Move.quick_turn, Move.splash)
  var duet = as_role(:turner)
  _ = duet.play([800, 800])
  for turns in 3..=16 {
    heard = if turns % 4 == 0 { duet.play([800], fills: [(600, fill)]) } else { duet.play([800]) }
    expect heard.times(:first) == [heard.start + 400]
  }
}

test "a fill and a turn that wait together are both played" {
  var duet = with_kofi(:turner)
  _ = duet.play([600, 600, 600])

  // Kofi's pestle is down as she asks for the splash, and her next turn is a little early.
  expect duet.play([550], fills: [(500, :splash)]).notes
    == [(1805, :turn), (2125, :first), (2265, :second)]
  expect duet.play([200]).notes == [(2365, :splash), (2515, :turn)]
}

test "a turn that a fill has kept waiting doesn't make the next blow late" {
  var duet = with_kofi(:turner)
  _ = duet.play([600, 600, 600])
  _ = duet.play([600], fills: [(300, :quick_turn)])
  expect duet.play([600]).notes == [(2415, :second), (2515, :turn), (2725, :first), (2865, :second)]
}

test "a turner who presses faster than her hand can go isn't left with a backlog" {
  kinds = each(3, 4)
  var duet = as_role(:turner)
  for i in 0..600 {
    duet.ask_for(Move.all[i % kinds])
    _ = duet.run(20)
  }

  _ = duet.run(800)
  expect duet.run(5000).kinds().all(it => it == :first)
}

test "a pinch keeps the hand in for as long as a full turn, and leaves the dough as it was" {
  var duet = as_role(:turner)
  duet.ask_for(:pinch)
  expect duet.run(200).notes == [(5, :pinch)] and duet.mortar.hand?.until == 205
  expect duet.mortar.dough == dough.Dough() and duet.run(200).notes == [(355, :first)]
}

test "only one pinch waits, even with a full turn between two presses" {
  var duet = as_role(:turner)
  _ = duet.play([20])
  for move in [Move.pinch, :pinch, :turn, :pinch] { duet.ask_for(move) }
  expect duet.run(1000).notes.filter(((_, kind)) => kind != :first) == [(205, :pinch), (405, :turn)]
}

test "Ama takes a pinch in place of her next move, after those that were asked for before it" {
  var duet = Duet()
  _ = duet.play([800, 800, 800, 800, 100])
  for move in [Move.splash, :pinch, :quick_turn, :pinch] { duet.ask_for(move) }
  expect duet.run(700).notes == [(3605, :splash)]
  expect duet.play([800]).notes == [(4005, :first), (4405, :pinch)]
  expect duet.play([800]).notes == [(4805, :first), (5205, :quick_turn)]
    and duet.requests.is_empty()
}

test "she only takes it in a gap that has room for a full turn" {
  (gap, at, kind) =
    each((480, 1205, Kind.pinch), (470, 1180, Kind.quick_turn), (290, 730, Kind.tap))
  var duet = Duet()
  _ = duet.play([gap, gap, 50])
  duet.ask_for(:pinch)
  expect duet.run(gap - 50).notes == [(at, kind)] and duet.requests.is_empty() == (gap == 480)
}

test "a pinch that won't fit holds up no splash, whether it's asked for or her own" {
  var plain = Duet(), splashes = 0
  _ = plain.play([440, 440, 440])
  var tasting = copy plain
  tasting.ask_for(:pinch)
  if each(false, true) {
    plain.ask_for(:splash)
    tasting.ask_for(:splash)
  }

  for _ in 0..40 {
    gap = tasting.play([440])
    expect gap == plain.play([440]) and tasting.mortar == plain.mortar
    splashes += gap.times(:splash).size
  }

  expect splashes >= 2 and tasting.requests.waiting.map(it => it.move) == [:pinch]
}

test "a turner's answer comes with her pinch, and is of the dough as it is by then" {
  var duet = as_role(:turner)
  duet.ask_for(:splash)
  _ = duet.run(20)
  for move in [Move.splash, :pinch] { duet.ask_for(move) }
  expect duet.run(280).notes == [(155, :splash)] and duet.requests.answer is none
  expect duet.run(5).notes == [(305, :pinch)]
    and duet.requests.answer == Answer { at: 305, verdict: :too_wet }
}

test "while Ama is listening for a beat, the answer comes at once and her hand stays out" {
  var duet = as_role(each(Role.pounder, Role.listener))
  for move in [Move.splash, :pinch] { duet.ask_for(move) }
  expect duet.run(5).notes == [] and duet.requests.answer == Answer { at: 5, verdict: :just_enough }
  expect duet.requests.waiting.map(it => it.move) == [:splash] and duet.mortar.hand is none
}

test "a taste that's waiting is answered as Ama loses the beat" {
  var duet = Duet()
  _ = duet.play([800, 800, 700])
  duet.ask_for(:pinch)
  expect duet.run(900).notes == [] and duet.requests.answer is none
  expect duet.run(5000).notes == []
    and duet.requests.answer?.at == 3205
    and duet.requests.is_empty()
  expect duet.play([800, 800, 800]).notes.last() == (10205, :turn)
}

test "Kofi joins and leaves" {
  var duet = with_kofi(:pounder)
  expect duet.play([900, 900, 900]).notes == [(1805, :first), (2105, :second), (2405, :turn)]
  _ = duet.play([50])
  duet.set_kofi(false)
  expect duet.run(850).notes == [(3155, :quick_turn), (3380, :quick_turn)]
}

test "left to themselves, the partners finish the fufu in about a minute" {
  var duet = as_role(:listener)
  duet.set_kofi(each(false, true))
  heard = duet.run(70_000)
  expect duet.mortar.dough.readiness() == 100
  expect [Kind.turn, :quick_turn, :splash, :tap].all(it => heard.kinds().has(it))
}

test "Esi keeps strict time through every fill" {
  var duet = as_role(:listener)
  duet.set_kofi(each(false, true))
  beats = duet.run(30_000).times(:first)
  expect beats == List.filled_by(42, i => 300 + 720 * i)
}

type Step = pound | ask(Move) | linger(Bool) | set_kofi(Bool) | become(Role) | start_over | wait(u8)

test "whatever the player does, a blow is never heard during a hand's move" (steps: List<Step>) {
  var duet = Duet(), busy_until = 0
  _ = duet.play([500, 500])
  for step in steps {
    match step {
      :pound => duet.pound(point.middle)
      :ask(move) => duet.ask_for(move)
      :linger(is_on) => duet.set_lingering(is_on)
      :set_kofi(is_on) => duet.set_kofi(is_on)
      :become(role) => duet.take_role(role)
      :start_over => duet.start_batch()
      :wait(ticks) => for _ in 0..ticks {
        for note in duet.tick() {
          if note.sound is :blow(_) { expect duet.mortar.hand is none and note.at >= busy_until }
          if note.sound is :hand(_, _) { busy_until = note.at + mortar.withdraw_ms }
        }
      }
    }
  }
}

// A gap of 0.2 to 2.5 s, and a place anywhere inside one.
type GapTicks = Int where 40 <= it <= 500
type Hundredths = Int where 1 <= it <= 99
data Fill { move: Move, place: Hundredths } where move != :turn
type Fills = List<Fill> where it.size <= 3

// How long after the turn it's asked for.
fn Fill.time(self, gap: GapTicks) -> Int { max(gap * @place / 100, 1) * tick_ms }

fn timed(fills: [Fill], gap: GapTicks) -> List<(Int, Move)> {
  fills.map(it => (it.time(gap), it.move))
}

test "wherever fills come between steady turns, Ama follows the beat that she would without them" (
  gap: GapTicks,
  gaps: [Fills; 6],
  has_kofi: Bool,
) {
  var plain = as_role(:turner)
  plain.set_kofi(has_kofi)
  var filled = copy plain
  for earlier_turns, fills in gaps {
    _ = (plain.play([gap * tick_ms]), filled.play([tick_ms]))
    expect filled.rhythm == plain.rhythm
    for time in tick_ms..gap * tick_ms by tick_ms {
      for fill in fills.filter(it => it.time(gap) == time) { filled.ask_for(fill.move) }
      _ = filled.tick()
      if earlier_turns >= 2 {
        expect filled.rhythm.forecast()?.gap == gap * tick_ms
        expect filled.rhythm.beats_a_minute() == plain.rhythm.beats_a_minute()
      }
    }
  }
}

// A gap that has room for a turn and a blow.
type RoomyTicks = GapTicks where it >= 84
type OneFillOrNone = Fills where it.size <= 1

test "every turn and every fill is played, in the order that they were asked for" (
  gap: RoomyTicks,
  gaps: [OneFillOrNone; 6],
  has_kofi: Bool,
) {
  var duet = as_role(:turner), asked = List<Kind>(), heard = Heard { start: tick_ms }
  duet.set_kofi(has_kofi)
  for fills in gaps {
    began = duet.now
    heard.notes.append(duet.play([gap * tick_ms], fills: timed(fills, gap)).notes)
    asked.push(:turn)
    for fill in fills {
      // A second press adds nothing to a taste that's still waiting.
      pinches = heard.times(:pinch).count(at => at <= began + fill.time(gap))
      is_waiting = asked.count(it => it == :pinch) > pinches
      if fill.move != :pinch or not is_waiting { asked.push(move_kind(fill.move)) }
    }
  }

  heard.notes.append(duet.run(500).notes)
  expect heard.kinds().filter(it => it != :first and it != :second) == asked
}

// The partners' own fills count, so a request may be met by a move that they had planned anyway.
test "in any role, each fill that's asked for is played within three gaps" (
  role: Role,
  gaps: [Fills; 4],
  has_kofi: Bool,
) {
  var duet = as_role(role), owed = List<(Move, Int)>()
  duet.set_kofi(has_kofi)
  for fills in List<Fills>() + [[], [], []] + gaps + [[], [], []] {
    for tick in 0..160 {
      if tick == 0 { duet.pound(point.middle) }
      if tick == 0 and role == :turner { duet.ask_for(:turn) }
      for fill in fills.filter(it => it.place * 160 / 100 == tick) {
        duet.ask_for(fill.move)
        owed.push((fill.move, duet.now))
      }

      for note in duet.tick() {
        if note.sound is :hand(made, _) { owed.retain(it => it.0 != made) }
      }

      expect owed.all(it => duet.now - it.1 < 3 * 800)
    }
  }
}

test "wherever a fill comes, each blow of the next gap lands within two ticks of its time" (
  gap: RoomyTicks,
  fill: Fill,
  has_kofi: Bool,
) {
  expect_next_gap_on_time(gap, fill, has_kofi)
}

test "Kofi still gives way in the gap after a fill" {
  (gap, place) = each((119, 48), (104, 62), (104, 1))
  expect_next_gap_on_time(gap, Fill { move: :splash, place }, true)
}

fn expect_next_gap_on_time(gap: RoomyTicks, fill: Fill, has_kofi: Bool) {
  ms = gap * tick_ms
  var duet = as_role(:turner)
  duet.set_kofi(has_kofi)
  _ = duet.play(List.filled(4, ms))
  _ = duet.play([ms], fills: timed([fill], gap))

  // Only the blows that come after the next turn has got in are looked at.
  steady = rhythm.Forecast { from: duet.now + tick_ms, gap: ms, doubt: 0 }
  var opening = duet.play([tick_ms])
  while not opening.kinds().has(:turn) { opening = duet.run(tick_ms) }
  (hand_in, is_carried_over) = (duet.now, duet.mortar.is_holding(:second))
  heard = duet.run(steady.expected() - tick_ms - hand_in)

  plan = partner.pounding_plan(steady.from, :turn, steady, has_kofi)
  cues = plan.filter(cue => cue.at < steady.expected())

  // However hurried the turn is, the hand has to get out and the pestle has to fall.
  soonest = max(steady.from + Move.turn.length, hand_in + mortar.withdraw_ms) + 115
  amas = heard.times(:first)
  expect are_near(amas, [max(cues[0].at, soonest)])

  // A blow of Kofi's that's still held lands as soon as the hand is out, unless he has to give way.
  var kofis = List<Int>()
  if is_carried_over and soonest + 100 <= amas[0] { kofis.push(soonest) }
  if cues.get(1) is some(cue) {
    // Her landing costs his swing a tick, which may be all that he needs to be clear of it.
    has_room = amas[0] + 100 <= max(on_a_tick(cue.at) + tick_ms, steady.expected() - 100)
    due = max(cue.at, amas[0] + 100)
    if has_room and kofis.all(held => due >= held + 250) { kofis.push(due) }
  }

  expect are_near(heard.times(:second), kofis)
}

// Whether there's one time for each that's due, and within two ticks of it.
fn are_near(times: [Int], due: [Int]) -> Bool {
  times.size == due.size and every i, time in times { (time - due[i]).abs() <= 2 * tick_ms }
}

// A swing begins on a tick and ends on one, and either can make it a little late.
fn is_on_time(time: Int, due: Int) -> Bool { due <= time <= due + 2 * tick_ms }

test "at any steady tempo, Kofi lands a third of the way through, and Ama delays no blow" (
  gap: RoomyTicks,
) {
  var duet = with_kofi(:pounder)
  _ = duet.play([gap * tick_ms, gap * tick_ms])
  for _ in 0..8 {
    heard = duet.play([gap * tick_ms])
    expect heard.times(:first) == [heard.start]
    expect heard.times(:second) is [kofis] and is_on_time(kofis, heard.start + gap * tick_ms / 3)
  }
}

fn on_a_tick(time: Int) -> Int { time.ceil_div(tick_ms) * tick_ms }

test "at any steady tempo and hold, Kofi lands when it's clear, waits or leaves his blow out" (
  ticks: RoomyTicks,
  share: Hundredths,
) {
  // Ama lands 170 ms after the player lets go, and these holds leave her 100 ms to lift her pestle.
  gap = ticks * tick_ms
  hold = on_a_tick((gap - 270) * share / 100)
  var alone = as_role(:turner)
  _ = alone.play(List.filled(12, gap))
  var joined = copy alone
  joined.set_kofi(true)
  planned = on_a_tick((max(gap / 2, 320) + gap) / 2)

  for _ in 0..4 {
    var expected = alone.play([gap], hold: hold).since_start()
    (amas, _) = expected[1]

    // He loses a tick if she lands during the 120 ms of his swing.
    unhindered = if planned - 120 < amas { planned + tick_ms } else { planned }
    is_clear = unhindered >= amas + 100
    if planned <= gap - 100 and (is_clear or amas + 100 <= gap - 100) {
      expected.push((max(unhindered, amas + 100), :second))
    }

    heard = joined.play([gap], hold: hold).since_start()
    expect heard[1..] == expected[1..]

    // Giving way never holds up the hand.
    if not is_clear { expect heard[0] == expected[0] }
  }
}

test "at any steady tempo, Ama keeps the beat three more times after the turns stop" (
  gap: RoomyTicks,
) {
  ms = gap * tick_ms
  var duet = as_role(:turner)
  _ = duet.play(List.filled(12, ms))
  first = duet.now + tick_ms + max(ms / 2, 320)
  heard = duet.run(6 * ms)
  expect heard.kinds() == [:first, :first, :first]
  for i, time in heard.times(:first) { expect is_on_time(time, first + i * ms) }
}

// A proof says nothing of a run that panics, or of a start that real play never reaches.
test "each promise's run comes to its end, from a start that's reached by playing" {
  var pounder = Duet(), turner = as_role(:turner)
  turner.set_kofi(each(false, true))
  _ = pounder.play([800, 800, 800])
  _ = turner.play([800, 800, 800])
  expect pounder.mortar.is_open() and answers_blow(pounder, point.middle)
  expect turner.mortar.is_open() and answers_turn(turner)

  _ = pounder.play([420])
  expect pounder.mortar.hand is not none and lands_players_blow(pounder, point.middle)
  _ = turner.play([1000], hold: 1000)
  turner.set_lingering(false)
  expect turner.mortar.is_holding(:first) and lands_after_hold(turner, :first)
  if turner.has_kofi() { expect lands_after_hold(turner, :second) }
}
