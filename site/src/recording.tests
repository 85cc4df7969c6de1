import ./duet { Role }
import ./mortar { Move }
import ./point { Point }
import ./voice
import ./dough
import ./batch

type Step =
  | wait(ticks: u8)
  | rest
  | pound
  | ask_for(Move)
  | linger(Bool)
  | tap
  | aim(x: i8)
  | take_role(Role)
  | set_kofi(Bool)
  | go_back(ticks: u8)

// Plays as the page does. Beside the take is a slow model of it, which keeps every moment whole.
data Player {
  work: Work = Work {},
  recorded: Take = Take(Work {}),
  notes: List<KeptNote> = [],

  // Each tick since the first note, apart from those that are cut from a rest.
  moments: List<Work> = [],
}

fn Player.hear(edit self, played: [Note]) {
  for note in played {
    @notes.push(KeptNote { place: 5 * @moments.size, sound: note.sound })
  }
}

fn Player.wait(edit self, ms: Int) {
  for _ in 0..ms / 5 {
    if @notes.last() is some(last) and 5 * @moments.size < last.place + 3000 {
      @moments.push(@work)
    }

    played = @work.tick()
    @hear(played)
    if not played.is_empty() { @recorded.record(@work, played) }
  }
}

fn Player.go_back(edit self, tick: Int) {
  place = min(5 * tick, @recorded.length())
  @work = @recorded.carry_on(place)
  @moments.truncate(place / 5)
  @notes.retain(note => note.place < place)

  // The dough and the tally are those of the last tick before that place.
  if @moments.last() is some(then) {
    expect @work.duet.mortar.dough == then.duet.mortar.dough and @work.batch == then.batch
    expect @work.duet.role == then.duet.role and @work.duet.has_kofi() == then.duet.has_kofi()
  } else {
    expect @work.duet.mortar.dough == dough.Dough() and @work.batch == batch.Batch {}
  }
}

fn Player.play(edit self, step: Step) {
  var played = List<Note>()
  match step {
    :wait(ticks) => return @wait(5 * Int(ticks))
    :rest => return @wait(3500)
    :go_back(ticks) => return @go_back(max(@moments.size - Int(ticks), 0))
    :pound => @work.duet.pound(@work.aim)
    :ask_for(move) => @work.duet.ask_for(move)
    :linger(is_lingering) => @work.duet.set_lingering(is_lingering)
    :tap => played.push(@work.tap())
    :aim(x) => @work.aim = Point { x: Int(x) }
    :take_role(role) => @work.take_role(role)
    :set_kofi(has_kofi) => @work.duet.set_kofi(has_kofi)
  }

  @hear(played)
  @recorded.record(@work, played)
}

fn playing(steps: [Step]) -> Player {
  var player = Player {}
  for step in steps { player.play(step) }
  player
}

fn heard(recorded: Take) -> List<Text> {
  recorded.notes.map(note => "{voice.syllable(note.sound)} {note.place}")
}

test "a take begins at its first note, and ends a second after its last" {
  expect playing([:rest, :take_role(:turner), :aim(9)]).recorded.is_empty()
  beat: List<Step> = [:pound, :wait(140)]
  recorded = playing([Step.rest] + beat + beat + beat + beat + [Step.rest]).recorded
  expect heard(recorded)
    == ["krak 0", "tok 700", "tok 1400", "pa 1750", "krak 2100", "pata 2450", "pata 2625"]

  expect recorded.length() == 3625 and not recorded.is_cut
}

test "only a rest of over three seconds is shortened" {
  (ms, place) = each((2995, 2995), (3000, 3000), (3005, 3000), (20_000, 3000))
  var player = playing([:tap])
  player.wait(ms)
  for step in [Step.tap, :wait(20), :tap] { player.play(step) }
  expect player.recorded.notes.map(note => note.place) == [0, place, place + 100]
}

test "a note at exactly that place is still to come" {
  recorded = playing([:pound, :wait(140), :pound, :wait(1), :tap]).recorded
  tallies = [0, 1, 700, 701].map(place => recorded.work_at(place).batch)
  expect tallies.map(it => (it.blows, it.taps)) == [(0, 0), (1, 0), (1, 0), (2, 1)]
}

test "the last second shows no note that wasn't played" {
  player = playing([:take_role(:listener), :wait(70)])
  expect heard(player.recorded) == ["krak 0"]
  last = player.recorded.work_at(1000)
  expect last.duet.mortar.dough == player.work.duet.mortar.dough and last.batch.blows == 1
}

test "a take holds the notes of its first five minutes, and says if it has left one out" {
  var player = Player {}
  for _ in 0..100 {
    for step in [Step.tap, :rest] { player.play(step) }
  }

  expect player.recorded.length() == 298_000 and not player.recorded.is_cut
  for step in [Step.tap, :pound, :rest] { player.play(step) }
  expect player.recorded.notes.size == 100 and player.recorded.is_cut
  expect player.recorded.work_at(298_000).batch.taps == 100
}

test "the take has the notes and the moments of a model that keeps everything" (steps: List<Step>) {
  set_time_limit(120s)
  player = playing(steps)
  expect player.recorded.notes == player.notes
  tally = player.work.batch
  pinches = player.notes.count(note => note.sound is :hand(:pinch, _))
  expect tally.blows + tally.turns + tally.splashes + tally.taps == player.notes.size - pinches
  for tick in 0..player.moments.size by 7 {
    // The model has what was done at that very place, and the take has it from the next ms.
    expect player.recorded.work_at(5 * tick + 1) == player.moments[tick]
  }
}
