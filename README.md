# Mortar and Turning Hand

This page lets you make fufu by ear. One person pounds boiled cassava and plantain, while another
turns it between blows. Each blow is synthesized from the lumps, water and bare wood under the pestle,
so over a minute or so the rhythm softens from knocks to deep, elastic thumps.

You can pound, turn or just listen, and you have three partners.

- **Ama** turns when you pound, and pounds when you turn. She listens to your beat and fits into the gaps.
- **Kofi** joins in when you press **Second pestle**.
- **Esi** pounds in your place, while Ama turns, when you choose **Just listen**.

## Your first batch

You need Stet, and Node 22.15 or later. Stet's pages are experimental, and this one has only been
tried in Chromium. Run this in the project's folder, and open http://127.0.0.1:8080.

    stet run --watch

1. Press Space to strike a blow. The page says "krak! The last blow hit 6 of 24 portions."
2. Keep pressing it steadily, about every 0.6 s. Your third blow meets bare wood, but then Ama
   starts turning the dough back under the pestle. After your fourth, the advice under the picture
   begins "Ama has your beat." She adds water when it's needed.
3. After about 80 blows, the advice is "The fufu is ready. Serve it, or play on."
4. Click **Serve it**, and then **Hear it come together**, which plays six kept blows from knock to thump.
5. Click **Listen back** to hear the whole batch, and then **Save sound** to download it as fufu.wav.

For your next batch, click **Back to the mortar** and **Make another**, and try **I turn** or the
other pads.

| | I pound | I turn |
|-|-|-|
| Space, the big pad or the picture | Pound | Turn, and hold to keep your hand in |
| J | Ask Ama for a quick turn | Make a quick turn |
| K | Ask Ama for a splash | Splash |
| L | Tap the rim | Tap the rim |
| T | Ask Ama to taste the dough | Taste it |
| Arrow keys | Aim. Pressing the mortar's top view aims and pounds | |

## What's proved, and what's only tested

The proofs are about the rules behind the page, with the figures and conditions given further down.

| It's proved that | It's only tested |
|-|-|
| No pestle lands while a hand is in, and a held one does land unless Kofi gives way. Ama reaches in only when her forecast leaves room. | That the page knows what you're holding down. |
| Ama answers your blow or full turn on time when the way is clear. Her forecast of a steady beat is exact, whatever fills you add. | How she follows an uneven beat or loses one, that fills are played, and the rest of the partners' timing. |
| The partners' blows keep their distances, and Kofi gives way only to a blow that he has heard or expects. | When he expects one, which gap is his, and when he then lands. |
| There are always 24 portions, and no note undoes any work. A blow works on just those that it hits, and its samples come from them. | That each move turns or wets the dough, that it gets finished, and that blows get deeper. |
| Tasting changes no portion, and any answer is true and was asked for. "Ama will taste it." is the advice just when its rule says. | That your own pinch gets its turn, and all other advice. |
| The take keeps each note that it's given, once and in order, until it's full. Carrying on brings back the dough, tally and people that were recorded. | That the page records everything in rhythm, what's played back or saved, and that carrying on stops everyone. |
| A note that's sent to the Sound switch reaches the speaker once if it's on, and no pad plays while you listen back. These rest on Stet's experimental model of a page. | That each note is really heard, and that listening back and saving leave the batch alone. |

Keys, clicks, the focus, scrolling, the drawings and keeping up with the real clock are only tested.
A proof says nothing of a step that panics, and only the forecast is proved not to. No test says
whether it sounds good.

## The rules

### The hand and the pestles

- **The partner holds the pestle whenever a hand is in the mortar.** Both pestles then stay at least
  80 mm above the dough. If you strike too soon, your blow waits while Ama snatches her hand away.
- **The partner reaches in only when the predicted gap is long enough.** Her hand is only in when she
  has a **forecast** of your next blow, and it's out at least 40 ms before the earliest that she
  expects it. The one exception is a hand that's getting out because everyone has stopped.
- A hand never vanishes. It stays until it's due out, or has had 60 ms to be snatched away.
- Unless you play again meanwhile, your blow lands where you aimed, within 65 ms of your press.
- Once you've let go and have no move waiting, any pestle that has been swung lands within 125 ms of
  when the hand is due out, unless you play again or Kofi gives way. A blow that's held into your
  next turn lands in the same way, as soon as your hand is out.
- A partner's pestle never lands twice within a quarter of a second. If her next blow would come too
  soon, as it may after a held one, she leaves it out. Otherwise she begins each swing as it comes
  due. You can pound as fast as you like.

### How Ama follows you

- Your beat is when you press, even if your hand or your blow has to wait. When you pound, each blow
  is one beat, and nothing else is. Two presses while one blow is held make one beat, at the later.
- She has a forecast from your third beat on. It counts from your last beat, and its gap is one of
  your last 16. If those are all alike, it's exact. She allows less time after you've come in early.
- She learns uneven cycles of up to four gaps, such as long, short, short, once you've played them
  twice. That can take up to four times if you change to one without a rest of over 2.5 s.
- When she turns, she reaches in when she planned to, if the pestles are at rest and there's room.
  She makes a full turn in a long gap and a quick one in a shorter gap, and otherwise taps the rim.
  She adds fills and water herself.
- When she pounds, she keeps the beat three more times after you stop, and then rests.
- If the hand is out and the pestles are at rest as you play, and you then wait, she answers to within
  5 ms, which is one tick of the rules' clock.
  - After your blow, her hand goes in halfway through the gap that she predicts, if Kofi is away and
    that leaves 155 ms.
  - After your full turn, her blow lands halfway through that gap, or 320 ms into a short one, if that
    leaves 100 ms to lift the pestle.

### Fills, and moves that wait

- A full turn is always a beat. For 2.5 s after one, your quick turn, splash or pinch is a **fill**,
  unless it's within a sixth of a gap of the beat that Ama expects. Then it's that beat, unless a full
  turn follows within half a gap and takes its place. After 2.5 s with no full turn, every move is a beat.
- **A fill between your steady turns never changes the beat that Ama follows.** If you begin with
  evenly spaced turns, up to 2.5 s apart, her forecast stays exact whatever fills you add. In any
  rhythm, she forgets your fills at your next turn, if that comes within 2.5 s of the last, and is
  late by at most half of your shortest recent gap.
- Moves that wait are played in order, though Ama makes a quick turn first if a splash won't fit.
- Pressing a move again while it waits adds no move, unless you've pressed a full turn in between.
  Even then, only one taste waits at a time. A turner's second press can still be a beat.
- A late fill can run into your next turn, which is then hurried so that the next blow is on time.
  A pinch is so long that this blow can still be up to 70 ms late, in gaps of about 0.7 s or less.
  Two late fills in one gap can make it much later than one can.

### Kofi

- **Kofi gives way, and nobody waits for him.** If he'd land less than 0.1 s before or after a blow of
  Ama's or Esi's, or less than 0.1 s after yours, he waits until 0.1 s after it. He gives way to no
  other blow.
- That distance always holds, even through a change of role or a new batch. He can't give way once he
  has landed, so Ama plans no new blow for the 0.1 s after his. Your own may come straight after it.
- Each of his blows belongs to the gap for which it was planned. If his wait would take it into the
  last 0.1 s of the gap that Ama expects, or past its end, he leaves it out and keeps his place in the
  next. Your next beat ends a gap, however early it comes.
- If he has been there for a turner's last four whole gaps, and Ama pounded in each and he in none,
  the advice says that there's no room for him, unless the fufu is ready. That hides all advice but
  the answer to a taste. It goes when he lands or leaves, or your next turn is a whole gap overdue.

### The dough and its sound

- **Pounding and turning never change the number of portions,** which is 24. A blow does some work on
  each unfinished portion that it hits, leaves the others alone, and never changes an ingredient.
  Turning only moves portions, and splashing only wets them.
- Nothing that's played adds lumps or takes away stretch. Without turning, the pestle soon reaches
  bare wood. Without water, the dough is slow to stretch.
- **Each strike's sound comes from the portions it hits.** A blow's **feel** is the average lumps,
  water and stretch of the portions within 62 mm of its aim as it lands, with an eighth less bare wood
  for each portion. Its samples depend on that feel alone.
- Each note is heard once, unless the sound is off. A blow is panned to where it landed, and Kofi's
  lighter pestle is pitched a fourth higher.
- Notes don't pile up while the browser keeps the page silent. Before the sound has started only the
  latest note waits, and during an interruption they're dropped.

### Tasting

**Taste** has the turner take a **pinch** of dough and eat it. That's a move of the hand, as long as a
full turn, with a soft "nip". The tally leaves it out.

| The average water of all the portions, rounded down | The answer |
|-|-|
| Under 20% | Too dry. It needs a splash. |
| 20% to 65% | Just enough water. |
| Over 65% | Too wet. No more water for now. |

- **Each answer is true of the dough at the moment when it's given.** Each pinch brings one, as the
  hand goes in, and there's no pinch or answer unless you've asked. It takes the place of any other
  advice for three seconds of play, or until there's a newer one.
- **Tasting leaves every portion just as it was,** though it can change what's played next.
- In **I turn**, your pinch waits its turn as a splash does. Otherwise Ama takes it in place of her
  next move, after any that you've already asked for. It may cost her both quick turns of a gap.
- While she has no room for a full turn, the taste waits, and she makes the moves that she would
  without it, even those you ask for later. So there's no answer for as long as you keep up such a beat.
- For the first three seconds of play that it waits for her, the advice is "Ama will taste it.", which
  gives way only to an answer. Pressing T again doesn't restart them. After that the advice is what it
  would be with no taste waiting, except that "Ama has your beat…" becomes "Ama needs a longer gap to
  taste it. Slow down."
- While she's the turner and is listening for a beat, you get the answer at once, as you do if she
  loses your beat while a taste waits. Her hand stays out, so there's no nip to hear or to record.

### Serving, pausing and starting again

- The serving dialog opens with its four choices in sight, on screens down to 320 by 568, either way
  up. The rest of it may scroll.
- The work pauses in the serving dialog, in a hidden tab and while you listen back, and goes on
  afterward. That time isn't recorded.
- **Everyone stops** at a change of role, a new batch or carrying on. The beat is forgotten, and a hand
  has 60 ms to get out. Any swing, waiting move or waiting taste is called off, and the answer is cleared.
  The other rules then count from that moment.
- **Start over**, **Make another** and **Carry on from here** don't ask, and a reload keeps nothing.

### Listening back and saving

Every batch is recorded as a **take**, which has each blow, move of the hand and rim tap, by anyone,
with the sound on or off. A new batch discards it, and **Hear it come together** adds nothing to it.

- It begins at the first note, and ends a second after the last. That second may run past what was
  kept. The people then go on as they would have, and stand still just short of their next note.
- Over three seconds between notes is shortened to three. The pictures show the first three.
- It holds the notes of its first five minutes. That a note has been left out is said only when you
  listen back.

**Listen back** lets go of any held pad, turns the sound on and plays the take, while the pictures show
each moment as it was. Meanwhile nothing plays a new note or moves your aim, and the roles,
**Second pestle**, **Start over** and **Serve it** are disabled.

| In place of the pads | Keys | |
|-|-|-|
| **Pause** or **Play** | Space | It stops at the end, where Play starts again. |
| **Place in the take** | Left, Right, Home, End | Notes that it passes stay silent, and one at exactly that place is still to come. |
| **Back to the mortar** | Escape | You're back just where you were, in the dialog if you came from there. |
| **Carry on from here** | | While paused, this drops the rest of the take, and you play on from that moment. |
| **Save sound** | | This downloads the whole take, in 16-bit stereo at 44,100 samples a second. |

- Left, Right, Home, End and Escape work wherever the focus is.
- The playback waits while a finger or the mouse holds the slider, but Space starts a paused one even then.
- **The playback and the saved sound have just the take's notes, and neither changes the batch.**
- **After you carry on, every portion is exactly as it was at that moment.** So are the role, second
  pestle, tally and kept blows, and the aim and lane that were shown. Carrying on from the end of a
  full take drops what came after.
- The file is the take as it was when you pressed, with its pan, pitch and echo, whether or not the
  sound is on. One is saved at a time. If that fails, a notice says so, wherever you are by then.

### Keys, touches and clicks

- J, K, L and T go by the letter, and not by the key's place, so they need a layout that has them.
- Your hand stays in for as long as Space, the mouse or any finger is holding the pad or the picture.
  A finger holds it until it lifts, however far it slides.
- A touch either plays or scrolls, and never both. The pads always play, the courtyard plays in
  **I pound** and **I turn**, and the top view in **I pound**. Everything else scrolls, as both
  pictures do while you listen back.
- Space plays wherever the focus is, except that it presses a button that you've reached by keyboard,
  if that isn't a pad. In the dialog, where there's no beat to play, it presses the focused button.
- **Using the mouse on a button never costs you a beat.** Outside the dialog, Space plays while the
  mouse is down on a button, even if you had reached one by keyboard, and the click still counts once.
  There are two exceptions. A click that stops everyone calls off a blow or a turn that's having to
  wait. And if Space starts the playback during a click on **Carry on from here**, that button is
  disabled, so the click does nothing.
- **Backing out of a click changes nothing,** not even what Space or Enter does next. Apart from the
  pads, a button takes the focus only from a finished click or from the keyboard. So none discards
  your batch or take unless you finish clicking it, or reach it and press it by keyboard.
- When a click or tap takes its own button away, another press within half a second and 20 pixels of
  it does nothing. That includes a button that the dialog covers, or that the page scrolls away from.
  Keys work as usual. A click outside the dialog isn't on a button, so the second half of a double
  click there can play a pad.
- After **Play on**, Space plays the main pad. So it does after Escape or a click outside the dialog,
  unless you pressed **Serve it** by keyboard, in which case you keep your place.

## The code

It's all in site/src, with each file's tests beside it.

| | |
|-|-|
| The dough | point, portion, dough, taste |
| The people | mortar (the hand and pestles), rhythm (the forecast), ear (fills and beats), requests (waiting moves and the taste), partner (what the partners plan) |
| All of them together | duet (the roles and the tick), with duet/plan (following the beat), duet/hand (which move is made) and duet/kofi (giving way) |
| The proofs over a run of moves | promises/duet and promises/ear, which the page never calls |
| The sound | note, voice (what each sound is made of), synth (samples), sound_switch, speaker (Web Audio) |
| One moment | work (which says what each control does), with score, batch, cast and coach |
| The take | recording (every moment), playback (listening back), mixdown and wav (the file) |
| The page's state | session (the work and its take), clock, grips (the held pads) |
| Space, the mouse and fingers | focus (where it goes, and what Space does), clicks (unfinished and double ones) |
| The views | app, toolbar, pads, transport, lane, bowl, waveform, serving, and the scene with its courtyard, people, pose and dough_picture |

This runs every check, in about ten minutes. It needs Python 3 and Chromium.

    stet prove --thorough && stet test --thorough --scripts

The page tests see which sounds a fake speaker is given. Four scripts listen to the built page.

- test/audible.py meters the real audio, before and after the browser interrupts it.
- test/loudspeaker.py renders it offline, and checks the samples, pan, pitch and start of twelve notes.
- test/backlog.py counts the notes that wait while the browser keeps the page silent.
- test/playback.py compares the playback with what was heard, and the file too, to within half a
  percent. It also saves the longest take, which mustn't clip, and makes a save fail.

The page uses Stet's look, icons, dialog and toasts. It leaves out widgets/shortcuts, which runs
commands as keys go down, because a pad also has to know when its key comes up, and shows its own key.
It leaves out widgets/range_slider, which is for two thumbs, and extra/undo, which goes back by steps
and not to any moment between them.
