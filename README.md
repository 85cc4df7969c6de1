# Mortar and Turning Hand

Make fufu by ear. One person pounds boiled cassava and plantain while another turns it between
blows. You take either part, and Ama listens to your beat and fits into the gaps. Each blow is
synthesized from the lumps, water and bare wood under the pestle, so over a minute or so the rhythm
softens from knocks to deep, elastic thumps. Then you can serve it, listen back to all of it, redo its
ending, or save it as a sound file.

    stet run --watch    # serves it at http://127.0.0.1:8080 (needs Node 22.15 or later)

It's written in Stet, whose pages are experimental. It has only been tried in Chromium.

## Playing

| | I pound | I turn |
|-|-|-|
| Space, the big pad or the picture | Pound | Turn, and hold to keep your hand in |
| J | Ask Ama for a quick turn | Make a quick turn |
| K | Ask Ama for a splash | Splash |
| L | Tap the rim | Tap the rim |
| T | Ask Ama to taste the dough | Taste it |
| Arrow keys | Aim. Pressing the mortar's top view aims and pounds | |

- J, K, L and T go by the letter, and not by the key's place, so they need a layout that has them.
- Your hand stays in for as long as Space, the mouse or any finger is holding the pad or the picture.
  A finger holds it until it lifts, however far it slides.
- A touch either plays or scrolls, and never both. The pads always play, the courtyard plays in
  **I pound** and **I turn**, and the top view in **I pound**. Everything else scrolls.
- Ama needs three beats to predict you. She also learns uneven cycles of up to four gaps, such as
  long, short, short, once you've played them twice. That can take up to four times if you change
  to one from another rhythm without a rest of over 2.5 s.
- When she turns, she makes a full turn in a long gap and a quick one in a shorter gap, and otherwise
  taps the rim. She allows less time after you've come in early. She adds fills and water herself.
- When she pounds, she keeps the beat three more times after you stop, and then rests.
- **A fill or a beat?** For 2.5 s after a full turn, your quick turn, splash or pinch is a fill, unless
  it's within a sixth of a gap of the beat that Ama expects. Then it's that beat, unless a full turn
  follows within half a gap and takes its place. After 2.5 s with no full turn, every move is a beat.
- Your beat is when you press, even if your hand or your blow has to wait.
- Moves that wait are played in order, though Ama makes a quick turn first if a splash won't fit.
  Pressing one again while it waits adds no move, unless you've pressed a full turn in between.
  A pinch differs in both, as Tasting says.
- A late fill can run into your next turn, which is then hurried so that the next blow is on time.
  A pinch is so long that this blow can still be up to 70 ms late, in gaps of about 0.7 s or less.
  That's for one fill. Two late fills delay Ama's blow more than one.
- A blow that's held into your next turn lands as soon as your hand is out, unless Kofi has to give
  way. It takes the place of that pestle's next blow, if that's due within a quarter of a second.
- Without turning, the pestle soon reaches bare wood. Without water, the dough is slow to stretch.
- **Second pestle** brings in Kofi. **Just listen** has Esi pound in your place.
- **Kofi gives way, and nobody waits for him.** If he'd land less than 0.1 s before or after a blow
  of Ama's or Esi's, or less than 0.1 s after yours, he waits until 0.1 s after it.
- Each of his blows belongs to the gap for which it was planned. If that wait would take it into the
  last 0.1 s of the gap that Ama expects, or past its end, he leaves it out and keeps his place in the
  next. Your next beat ends a gap, however early it comes.
- If he has been there for a turner's last four whole gaps, and Ama pounded in each and he in none,
  the advice says that there's no room for him. That takes the place of any other advice unless the
  fufu is ready, and goes when he lands or leaves, or when your next turn is a whole gap overdue.
- **Backing out of a click changes nothing,** not even what Space or Enter does next. Apart from the
  pads, a button takes the focus only from a finished click or from the keyboard.
- Space plays while the mouse is down on a button, even if you had reached one by keyboard, and the
  click still counts once. In the dialog, where there's no beat to play, it presses the focused button.
- When a click or tap takes its own button away, another press within half a second and 20 pixels of
  it does nothing. That includes a button that the dialog covers, or that the page scrolls away from.
  Keys work as usual. A click outside the dialog isn't on a button, so the second half of a double
  click there can play a pad.
- The serving dialog opens with its four choices in sight, on screens down to 320 by 568, either way
  up. The rest of it may scroll.
- After **Play on**, Space plays the main pad. So it does after Escape or a click outside the dialog,
  unless you pressed **Serve it** by keyboard, in which case you keep your place.
- A hand may take 60 ms to get out after a change of role.
- **Start over**, **Make another** and **Carry on from here** don't ask, and a reload keeps nothing.
- A hidden tab pauses, and goes on when it's shown again.

## Tasting

**Taste** has the turner take a **pinch** of dough and eat it. That's a move of the hand, as long as a
full turn, with a soft "nip". It leaves the dough just as it was, and the tally leaves it out.

| The average water of all the portions, rounded down | The answer |
|-|-|
| Under 20% | Too dry. It needs a splash. |
| 20% to 65% | Just enough water. |
| Over 65% | Too wet. No more water for now. |

- The answer is given as the hand goes in. It takes the place of any other advice for three seconds
  of play, or until there's a newer one.
- In **I turn**, your pinch is a fill or a beat, and waits its turn, as a splash does.
- Otherwise Ama takes it in place of her next move, after any that you've already asked for. For up to
  three seconds of play, the advice is "Ama will taste it.", which gives way only to an answer.
- After that it's what it would be with no taste waiting, except that "Ama has your beat…" becomes
  "Ama needs a longer gap to taste it. Slow down." Pressing T again doesn't restart those seconds.
- Her pinch may cost her both quick turns of a gap.
- **She still reaches in only when the gap is long enough.** While there's no room for a full turn,
  the taste waits, and she makes the moves that she would without it, even those you ask for later.
- **While she's listening for a beat,** you get the answer at once, as you do if she loses your beat
  while a taste is waiting. Her hand stays out, so there's no nip, and nothing is added to the take.
- Only one taste waits at a time, even if you press a full turn in between. As with a splash, a
  turner's second T can still be a beat.
- A change of role, a new batch or carrying on drops a waiting taste, and clears the answer.

## Listening back

Every batch is recorded as a **take**: each blow, move of the hand and rim tap, by anyone, with the
sound on or off. A new batch or a reload discards it. **Hear it come together** adds nothing to it.

- It begins at the first note, and ends a second after the last. Time in the serving dialog, in a
  hidden tab or listening back doesn't count.
- Over three seconds between notes is shortened to three. The pictures show the first three.
- It holds the notes of its first five minutes. That a note has been left out is said only when you
  listen back, and carrying on from the end of a full take drops what came after.
- Its last second may run past what was kept. The people then go on as they would have, and stand
  still just short of their next note.

**Listen back** pauses the work, lets go of any held pad, turns the sound on and plays the take, while
the pictures show each moment as it was. Meanwhile nothing plays a new note or moves your aim, both
pictures scroll, and the roles, **Second pestle**, **Start over** and **Serve it** are disabled.

| In place of the pads | Keys | |
|-|-|-|
| **Pause** or **Play** | Space | It stops at the end, where Play starts again |
| **Place in the take** | Left, Right, Home, End | Notes that it passes stay silent, and one at exactly that place is still to come |
| **Back to the mortar** | Escape | You're back just where you were, in the dialog if you came from there |
| **Carry on from here** | | While paused, this drops the rest of the take, and you play on from that moment |
| **Save sound** | | Downloads the whole take as fufu.wav, in 16-bit stereo at 44,100 samples a second |

- Those keys work wherever the focus is, except that Space presses a button that you've reached by
  keyboard. The playback waits while a finger or the mouse holds the slider, but Space starts a
  paused one even then.
- If Space starts the playback during a click on **Carry on from here**, that button is disabled, and
  the click does nothing.
- Carrying on brings back that moment's dough, role, second pestle, tally and kept blows, and the aim
  and lane that were shown. As after a change of role, the beat is forgotten, swings are called off,
  and a hand has 60 ms to get out. The promises below then count from that moment.
- The file is the take as it was when you pressed, with its pan, pitch and echo, whether or not the
  sound is on. One is saved at a time. If that fails, a notice says so, wherever you are by then.

## The rules

Each rule says which parts of it are proved, and in which files, and which are only tested.

**The partner holds the pestle whenever a hand is in the mortar.** It's proved that while a hand is
in, both pestles are at least 80 mm above the dough and no blow is played (mortar.stet, duet.stet).
That goes for your pestle too: if you strike too soon, your blow waits while Ama snatches her hand
away. It's also proved that a hand never vanishes, but stays until it's due out or has had 60 ms to
be snatched away, even if you change your role or start over.

**A held pestle does land.** Two things are proved, unless you play again meanwhile
(promises/duet.stet).

- Your blow lands where you aimed, within 65 ms of your press.
- Once you've let go and have no move waiting, any pestle that has been swung lands within 125 ms of
  when the hand is due out. The one exception is a blow on which Kofi gives way.

**The partner reaches in only when the predicted gap is long enough.** It's proved that her hand is
only ever in when she has a **forecast** of your next blow, and that it's out at least 40 ms before
the earliest that she expects that blow. The one exception is just after you change your role, start
over or carry on, when a hand has 60 ms to get out. It's also proved that she does reach in when she
planned to, if the pestles are at rest and there's room (duet.stet).

**Ama does answer you.** Two things are proved, if the hand is out and the pestles are at rest as you
play, and you then wait (promises/duet.stet). Each is true to within 5 ms.

- After your blow, her hand goes in halfway through the gap that she predicts, if Kofi is away and
  that leaves 155 ms.
- After your full turn, her blow lands halfway through that gap, or 320 ms into a short one, if that
  leaves 100 ms to lift the pestle.

The rest of the partners' timing is only tested: Kofi's, Esi's, that of Ama's hand beside either of
them, her fills, and the three blows with which she keeps the beat after you stop.

**A partner's pestle never lands twice within a quarter of a second.** That's proved, for Ama, Kofi
and Esi. If her next blow would come too soon, as it may after one that was held, she leaves it out.
It's proved that she otherwise begins each swing in her plan when it comes due (duet.stet). You can
pound as fast as you like.

**Two partners' pestles never land less than 0.1 s apart, and Kofi never lands less than 0.1 s after
you.** That's proved, even through a change of role or a new batch (duet.stet). Your own blow may
come straight after his. He can't give way once he has landed, so Ama plans no new blow for the 0.1 s
after his.

- Also proved: he gives way only to a blow within 0.1 s of his own, which has landed or which he
  expects. He then waits if that leaves 0.1 s of his gap, and not otherwise.
- Only tested: when he expects a blow, which gap is his, that he lands 0.1 s after the blow that he
  waited for, and that giving way holds up neither Ama nor a steady turner's hand.

**The forecast comes from what you played.**

- Proved: there's one from the third beat of a rhythm on, and working it out never panics or hangs.
  It counts from your last beat, and its gap is one of your last 16. If those are all alike, it's
  exact (rhythm.stet).
- Proved: when you pound, each blow adds one beat, at the time of your press, and nothing else adds
  any. Two presses while one blow is held make one beat, at the later (duet.stet, promises/duet.stet).
- Only tested: which gap it picks from an uneven rhythm, how much it allows for your coming early, and
  when Ama has lost your beat and is listening for one.

**A fill between your steady turns never changes the beat that Ama follows.**

- Proved: if you begin with evenly spaced turns, up to 2.5 s apart, her forecast from the third on is
  exactly your beat, whatever fills you add (promises/ear.stet).
- Proved: in any rhythm, she forgets your fills at your next turn, if that comes within 2.5 s of the
  last, and is late by at most half of your shortest recent gap (promises/ear.stet).
- Proved: a full turn is always a beat, as is any move over 2.5 s after the last turn, and Ama follows
  just the beats that she hears (ear.stet, duet.stet).
- Only tested: that each fill is played, how late one fill can make the next gap's blows, and how the
  beat goes on through a rest or after a move that stands in for a turn. Two late fills in one gap
  can make her next blow much later than one can.

**Pounding and turning never change the number of portions.** It's proved that there are always 24.

- Also proved: a blow does some work on each unfinished portion that it hits, and never changes an
  ingredient. Turning the dough only moves portions, and splashing it only wets them (dough.stet,
  mortar.stet).
- Also proved: nothing that's played adds lumps or takes away stretch, so only a new batch or going
  back to an earlier moment does (duet.stet).
- Only tested: that a turn of the hand is what turns the dough and a splash is what wets it, where a
  turn puts the portions, and that the dough does get finished.

**Each answer to a taste is true of the dough at the moment when it's given.** That's proved, from the
water of the 24 portions (taste.stet, duet.stet).

- Also proved: there's no pinch or answer unless you've asked for one, and one taste waits at most.
  Each pinch brings an answer. The only other answer is the one that Ama gives, when she's the turner,
  while she's listening for a beat.
- Also proved: Ama's move is a pinch if a taste is first in line and there's room for it, and not
  otherwise. A change of role, a new batch or carrying on drops a waiting taste and clears the answer.
- Also proved: as you play, the advice is "Ama will taste it." just while she has a taste to take that
  you first asked for under three seconds ago, and no answer is showing (coach.stet, duet.stet).
- Only tested: that your own pinch does get its turn, what else the advice says, and for how long.
- An answer isn't promised. Ama gives none for as long as you keep up a beat with no room for a pinch.

**Tasting never makes the dough wetter, drier, or more or less ready.** It's proved that asking for a
taste, the pinch and the answer each leave every portion just as it was (mortar.stet, duet.stet).
A taste can still change what's played next: Ama's pinch takes the place of one move or two, and
yours may be a beat, which she answers with blows. It's only tested that a taste which won't fit
changes none of her moves, and that a batch with no taste plays as it always did.

**Each strike's sound comes from the portions it hits.** A blow's **feel** is the average lumps, water
and stretch of the portions within 62 mm of its aim, with an eighth less bare wood for each portion.

- Proved: each blow that's played has the feel of just those portions, as they were when it landed,
  and leaves the others alone (portion.stet, mortar.stet, duet.stet). Its samples depend on that feel
  alone (voice.stet).
- Only tested: that blows get deeper and longer, and that wood, lumps and water each change them.

**Each note is heard.** That's only tested. On its way out a blow is panned to where it landed, and
Kofi's lighter pestle is pitched a fourth higher. Two links of the chain are proved: that a note
which the session plays goes to the speaker once unless the sound is off, and that the speaker makes
its buffer from that sound's samples (session.stet, speaker.stet). The page tests check which sounds
a fake speaker is given. Three scripts, which need Python 3 and Chromium, listen to the built page:

- test/audible.py meters the real audio, before and after the browser interrupts it.
- test/loudspeaker.py renders it offline, and checks the samples, pan, pitch and start of twelve notes.
- test/backlog.py checks that notes don't pile up while the browser keeps the page silent. Before the
  sound has started only the latest note waits, and during an interruption they're dropped.

**The playback and the saved sound have just the take's notes.**

- Proved: until it's full, the take adds each note that it's given, with its sound, and leaves the
  earlier ones alone. Its notes are in order and at most three seconds apart. However the playback
  cuts it into stretches, they have each note once (recording.stet).
- Only tested: that the page gives it every note, that it keeps their rhythm and so is full after five
  minutes of play, and what's then heard or saved.

test/playback.py checks that the built page plays back the same sounds in the same rhythm, and that
the file matches what was heard sample by sample, to within half a percent. It also saves the longest
take, which mustn't clip, and makes a save fail.

**After you carry on, every portion is exactly as it was at that moment.**

- Proved: the portions, tally, kept blows, role and second pestle are those that were last recorded
  before that place, and time that passes without a note changes none of them. Just the notes before
  that place are left (recording.stet, work.stet).
- Proved: the step that stops everyone forgets the beat, calls off the swings and has a hand out
  within 60 ms (duet.stet).
- Only tested: that carrying on takes that step, that the page records after each note and control,
  and where the pictures show the hand and pestles.

**Listening back and saving never change the batch.** That's only tested, apart from a proof that a
pad plays nothing meanwhile (session.stet).

**No button discards your batch or take unless you finish clicking it, or reach it and press it by
keyboard. Using the mouse on a button never costs you a beat that you play with Space.** Both are only
tested, with real mouse and key events in Chromium. So are double clicks, and what the dialog shows on
a small screen. A change of role or a new batch still calls off a blow or a turn that's having to wait.

**Where the proofs stop.** They're about the rules behind the page, whose own clock moves in ticks of
5 ms. These are only tested:

- That each key, pad and button calls on the right rule, whether you're still holding a pad or the
  picture, and what scrolls.
- That the rules' clock keeps up with the real one.
- The drawings, the figures on the page, and the advice, apart from when Ama promises a taste.
- That nothing panics, apart from the forecast. A proof says nothing of a step that panics.

The claims in session.stet and speaker.stet rest on Stet's experimental model of a page. No test says
whether it sounds good.

    stet prove --thorough && stet test --thorough --scripts

## The code

It's all in site/src, apart from the scripts in test.

| | |
|-|-|
| The dough | point, portion, dough, taste |
| The people | mortar (the hand and pestles), rhythm (the forecast), ear (fills and beats), partner (her plans), duet (all of them together) |
| The proofs over a run of moves | promises/duet, promises/ear, which the page never calls |
| The sound | note, voice (what each sound is made of), synth (samples), speaker (Web Audio) |
| The take | work (one moment), recording (all of them), playback, mixdown and wav (the file) |
| The state | session, which has the clock, with score, batch, cast and coach |
| The mouse and fingers | clicks, which hears each press before the views do |
| The views | app, toolbar, pads, transport, lane, bowl, waveform, serving, and the scene with its courtyard, people, pose and dough_picture |

It uses Stet's look, icons, dialog and toasts. It leaves out widgets/shortcuts, which runs commands
as keys go down, because a pad also has to know when its key comes up, and shows its own key. It
leaves out widgets/range_slider, which is for two thumbs, and extra/undo, which goes back by steps
and not to any moment between them.
