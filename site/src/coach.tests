import test_tabs { BrowserTab, css, open_tab, wait }
import ./helpers { FakeSpeaker, advice_on, keep_beat, playing }
import ./point
import ./speaker { Speaker }
import ./work { Work }
import ./mortar { Move }
import ./duet { Role }

with test_tabs, Speaker = FakeSpeaker {}

test "a pounder is told how to begin, and when Ama has her beat or can't follow it" {
  tab = open_tab("/")
  keep_beat(tab, 2, 250ms)
  expect advice_on(tab).contains("Pound in a steady beat.")
  keep_beat(tab, 3, 250ms)
  expect advice_on(tab).contains("Ama won't risk her hand") and Speaker.heard.last() == "tik"
  keep_beat(tab, 5, 800ms)
  expect advice_on(tab).contains("Ama has your beat.")
  wait(2s)
  expect advice_on(tab).contains("Pound in a steady beat.")
}

test "a blow that comes too soon is remarked on for a while" {
  tab = open_tab("/")
  keep_beat(tab, 2, 800ms)
  keep_beat(tab, 1, 450ms)
  tab.press("space")
  expect advice_on(tab).contains("Too soon!") and Speaker.heard.last() == "pa"
  wait(100ms)
  expect Speaker.heard.last() == "krak"
  wait(2s)
  expect not advice_on(tab).contains("Too soon!")
}

test "a pounder who hits bare wood is still told so after Kofi's blow" {
  tab = open_tab("/")
  tab.press_in("Second pestle", "enter")
  tab.focus("Pound")
  keep_beat(tab, 2, 800ms)
  keep_beat(tab, 1, 100ms)
  expect advice_on(tab).contains("That was bare wood.")
  wait(300ms)
  expect Speaker.heard.size == 4 and advice_on(tab).contains("That was bare wood.")
}

test "Ama keeps her promise of a fill" {
  (pad, promise, syllable) =
    each(("Splash", "will splash", "plish"), ("Quick turn", "will make a quick turn", "pata"))
  tab = open_tab("/")
  tab.click(pad)
  expect advice_on(tab).contains(promise) and Speaker.heard == []
  keep_beat(tab, 3, 800ms)
  expect not advice_on(tab).contains(promise) and Speaker.heard.last() == syllable
}

test "Ama keeps her promise of a splash when she's asked for a quick turn too" {
  tab = open_tab("/")
  tab.press("k")
  tab.press("j")
  expect advice_on(tab).contains("will splash")
  keep_beat(tab, 3, 800ms)
  expect Speaker.heard.last() == "plish" and advice_on(tab).contains("will make a quick turn")
  keep_beat(tab, 1, 500ms)
  expect Speaker.heard.last() == "pata" and not advice_on(tab).contains("Ama will")
}

test "a turner is told when she's crowding the pestle, and when it's being held" {
  tab = open_tab("/")
  tab.click("I turn")
  expect advice_on(tab).contains("Turn in a steady beat")
  keep_beat(tab, 5, 260ms)
  expect advice_on(tab).contains("There's no room") and Speaker.heard.all(it => it == "pa")
  tab.key_down("space")
  wait(3s)
  expect advice_on(tab).contains("Ama holds the pestle")
}

const no_room_for_kofi = "There's no room for Kofi. Slow down, or take your hand out sooner."

test "a turner is told why Kofi is silent, until she switches him off" {
  set_time_limit(120s)
  tab = open_tab("/")
  tab.click("I turn")
  tab.click("Second pestle")
  for turns in 1..=12 {
    tab.key_down("space")
    wait(300ms)
    tab.key_up("space")
    wait(300ms)

    // He lands in the first two gaps, which Ama takes to be 0.7 s long.
    expect advice_on(tab).contains(no_room_for_kofi) == (turns >= 7)
  }

  tab.click("Second pestle")
  expect advice_on(tab).contains("Ama holds the pestle")
}

data Turning { players: Duet, played: Score = Score {} }

fn Turning.new(has_kofi: Bool) -> Turning {
  var players = Duet()
  players.take_role(:turner)
  players.set_kofi(has_kofi)
  Turning { players }
}

// Plays that many turns, and holds each. Returns whether the advice is then about Kofi.
fn Turning.turn(edit self, count: Int, gap: Int, hold: Int) -> Bool {
  for _ in 0..count {
    @players.ask_for(:turn)
    for time in 0..gap by 5 {
      @players.set_lingering(time < hold)
      for note in @players.tick() { @played.add(note) }
      @played.watch(@players.mortar, @players.now)
      @played.forget(@players.now)
    }
  }

  advice(@players, @played) == no_room_for_kofi
}

type GapTicks = Int where 90 <= it <= 500

test "at any tempo, that advice comes after four whole gaps with Kofi there" (ticks: GapTicks) {
  (gap, hold) = (5 * ticks, 5 * ticks - 300)
  var turning = Turning(false)
  expect not turning.turn(6, gap, hold)
  turning.players.set_kofi(true)
  for turns in 1..=6 { expect turning.turn(1, gap, hold) == (turns >= 5) }

  // It lasts until the next beat is a whole gap overdue.
  var stopped = copy turning
  expect turning.turn(1, 2 * gap, 2 * gap)
  expect not stopped.turn(1, 2 * gap + 5, 2 * gap + 5)
}

test "it goes when Kofi lands or leaves, or Ama misses a gap, and takes four more to come back" {
  var turning = Turning(true)
  expect turning.turn(8, 600, 300)
  match each("lands", "leaves", "misses") {
    "lands" => expect not turning.turn(1, 600, 0)
    "leaves" => for is_there in [false, true] { turning.players.set_kofi(is_there) }
    else => expect turning.turn(1, 600, 600)
  }

  for turns in 1..=5 { expect turning.turn(1, 600, 300) == (turns == 5) }
}

test "it takes the place of any other advice, until the fufu is ready" {
  var turning = Turning(true)
  _ = turning.turn(8, 480, 0)
  while turning.players.mortar.dough.readiness() < 100 {
    expect advice(turning.players, turning.played) == no_room_for_kofi
    _ = turning.turn(1, 480, 0)
  }

  expect advice(turning.players, turning.played) == "The fufu is ready. Serve it, or play on."
}

test "a turner is told when the dough needs water, until she gives it some" {
  set_time_limit(120s)
  tab = open_tab("/")
  tab.set_frame_rate(10)
  tab.click("I turn")
  keep_beat(tab, 3, 800ms)
  expect advice_on(tab).contains("Ama has your beat.")
  keep_beat(tab, 9, 800ms)
  expect advice_on(tab).contains("The dough is dry")
  tab.click("Splash")
  expect advice_on(tab).contains("Ama has your beat.")
}

test "a run of fills isn't taken for a beat that leaves no room" {
  tab = playing("I turn", frame_rate: 20)
  keep_beat(tab, 2, 1400ms)
  keep_beat(tab, 1, 810ms)
  for _ in 0..3 {
    tab.press("j")
    wait(110ms)
  }

  wait(260ms)
  keep_beat(tab, 1, 100ms)
  expect Speaker.heard[Speaker.heard.size - 4..] == ["pata", "pata", "pata", "pa"]
  expect advice_on(tab).contains("Ama has your beat.")
}

// A gap of 1.2 s, in ticks, has room for a blow however three fills are placed.
type Place = Int where 0 < it < 240

test "a steady turner whose every gap has room is never told to slow down" (
  gaps: [[(Place, Bool); 3]; 5],
) {
  var players = Duet(), played = Score {}
  players.take_role(:turner)
  for fills in gaps {
    for tick in 0..240 {
      if tick == 0 { players.ask_for(:turn) }
      for (place, is_splash) in fills {
        if place == tick {
          players.ask_for(if is_splash { :splash } else { :quick_turn })
        }
      }

      for note in players.tick() { played.add(note) }
      expect not advice(players, played).contains("no room")
    }
  }
}

test "a pounder's aim is judged by her own last blow" (aims: [(i8, i8); 8], has_kofi: Bool) {
  var players = Duet(), played = Score {}, was_bare = false
  players.set_kofi(has_kofi)
  for beat, (x, y) in aims {
    players.pound(point.inside(F64(x), F64(y)))
    for _ in 0..160 {
      for note in players.tick() {
        played.add(note)
        if note.part == :pounder and note.sound is :blow(blow) { was_bare = blow.feel.wood == 100 }
      }

      expect advice(players, played).contains("bare wood") == (was_bare and beat >= 2)
    }
  }
}

type Step = pound | ask_for(Move) | taste | become(Role) | start_over | carry_on | wait(u8)

const answers: List<Text> = [
  "Too dry. It needs a splash.",
  "Just enough water.",
  "Too wet. No more water for now.",
]

// A slow model of tasting, from the ticket's words.
data Taster { is_waiting: Bool = false, asked: Int = 0, answer: Text = "", until: Int = 0 }

fn Taster.watch(edit self, players: Duet, notes: [note.Note]) {
  has_nipped = notes.any(it => it.sound is :hand(:pinch, _))
  has_no_beat = players.role != :turner and players.rhythm.current(players.now) is none
  expect @is_waiting or not has_nipped
  if not (has_nipped or (@is_waiting and has_no_beat)) { return }
  water = players.mortar.dough.portions.sum(it => it.water) / 24
  answer = answers[if water < 20 { 0 } else if water <= 65 { 1 } else { 2 }]
  self = Taster { answer, until: players.now + 3000 }
}

test "whatever the player does, the advice on a taste is that of a model" (
  role: Role,
  steps: List<Step>,
) {
  var work = Work {}, taster = Taster {}
  work.take_role(role)
  beat: List<Step> = [:pound, :wait(120)]
  for step in beat + beat + beat + steps + List.filled(3, Step.wait(255)) {
    if step is :start_over | :carry_on or (step is :become(it) and it != work.duet.role) {
      taster = Taster {}
    }

    if step is :taste | :ask_for(:pinch) and not taster.is_waiting {
      taster = Taster { ..taster, is_waiting: true, asked: work.duet.now }
    }

    match step {
      :pound => work.duet.pound(point.middle)
      :ask_for(move) => work.duet.ask_for(move)
      :taste => work.duet.ask_for(:pinch)
      :become(other) => work.take_role(other)
      :start_over => work.start_batch()
      :carry_on => work.carry_on()
      :wait(ticks) => for _ in 0..ticks {
        notes = work.tick()
        taster.watch(work.duet, notes)
        said = advice(work.duet, work.score)
        if work.duet.now < taster.until {
          expect said == taster.answer
        } else {
          expect not answers.has(said)
          is_new = taster.is_waiting and work.duet.now < taster.asked + 3000
          expect (said == "Ama will taste it.") == (is_new and work.duet.role != :turner)
        }
      }
    }
  }
}

// Gaps of 0.25 to 0.55 s, in ticks. Most have no room for a pinch, and some have none for any move.
type QuickGap = Int where 50 <= it <= 110

// What the pounder does on one beat, beside pounding.
type Beat = plain | ask_for(Move) | aim(i8, i8) | come_early

test "after three seconds, the advice is that of a batch in which no taste was asked for" (
  gap: QuickGap,
  has_kofi: Bool,
  beats: [Beat; 24],
) {
  var tasting = Work {}
  tasting.duet.set_kofi(has_kofi)
  for _ in 0..4 {
    tasting.duet.pound(point.middle)
    for _ in 0..gap { _ = tasting.tick() }
  }

  var plain = copy tasting
  asked = tasting.duet.now
  tasting.duet.ask_for(:pinch)
  for beat in beats {
    aim = if beat is :aim(x, y) { point.inside(F64(x), F64(y)) } else { point.middle }
    tasting.duet.pound(aim)
    plain.duet.pound(aim)
    if beat is :ask_for(move) {
      tasting.duet.ask_for(move)
      if move != :pinch { plain.duet.ask_for(move) }
    }

    for _ in 0..if beat == :come_early { gap * 3 / 4 } else { gap } {
      _ = (tasting.tick(), plain.tick())
      if tasting.duet.requests.answer is not none { return }
      usual = advice(plain.duet, plain.score)
      expected = if tasting.duet.now < asked + 3000 {
        "Ama will taste it."
      } else if usual.starts_with("Ama has your beat") {
        "Ama needs a longer gap to taste it. Slow down."
      } else {
        usual
      }

      expect advice(tasting.duet, tasting.score) == expected
    }
  }
}
