# Reviews

## 2027-01-09, after the Taste pad (d65fcfd)

**No bug found.** Five things below are for the owner to decide.

### What I tried

All of it was on the built page in Chromium, apart from the sweeps, which ran the rules alone.

- 14 random sessions of every pad, hold, aim and role, each listened back to four times, and then
  gone back to or carried on from. The playback always had just the sounds that were played, and the
  dough was as it had been. Nothing panicked.
- Eight more with Kofi, to try proved rules on the page. No blow landed while a hand was in, and no
  partner landed too soon after either pestle.
- Sweeps of a taste's wait at gaps from 0.4 to 0.8 s, steady and wobbly, with and without Kofi; of a
  fill at every tick of a gap; and of whole batches at gaps from 0.25 to 2 s.
- Keys with nothing in focus and in the serving dialog, a slider let go far from its track, a second
  finger on Taste while the first holds the hand in, and five sizes of screen.
- Over five minutes in real time. It kept 60 frames a second, both playing and listening back.

I didn't listen to the sound, save a file, or try a real phone or another browser.

### For the owner to decide, worst first

1. **In a quick beat, a taste is never answered, and its promise hides all other advice.** In
   **I pound**, press Space every 0.45 s, press T after the eighth blow, and keep going. The ticket has
   Ama taste in place of her next move. She made 200 moves in 90 s and never tasted, and the advice
   stayed "Ama will taste it.", even once the fufu was ready. The answer came only when I stopped.
   With Kofi it's the same at 0.55 s. With him at 0.4 s, T also takes away "Ama won't risk her hand
   in those gaps. Slow down…", so nothing says why the dough is still at 6% a minute later.
   README.md has the taste wait, since a pinch doesn't fit such a gap. Should the page say so, or
   answer without a pinch?
2. **One press can lose a whole batch, with no question and no way back.** After 80 s of
   **Just listen**, the fufu is ready. **Start over** then discards it and its take. So does
   **Listen back**, **Pause** at 0:00 and **Carry on from here**. And nothing says that the take is
   full until you listen back: after turning every 1.6 s for 6 min 24 s, carrying on from its very end
   took the dough from 99% to 85%. README.md gives each rule, but its reason for not asking is that a
   batch takes about a minute, and a take can hold five.
3. **Two late fills put Ama well off the beat.** In **I turn** with Kofi, turn every 0.55 s. After the
   fifth turn, press K at 0.43 s and T at 0.53 s. Her blow in the next gap lands 0.2 s late, or 0.09 s
   without Kofi. README.md allows a pinch 70 ms, which held for any one fill, and doesn't speak of two.
4. **A turner's second T can change what Ama plays.** On a fresh page in **I turn**, press K, T and T,
   60 ms apart. The ticket says that pressing again while a taste waits adds nothing. There's one nip,
   but Ama strikes three blows, from 0.53 s on. Without the second T she strikes four, from 0.47 s on.
   README.md says that this press can be a beat.
5. **Ama's pinch can cost her two moves.** Choose **Just listen**, and press T 2.5 s later. The ticket
   has it take the place of her next move. That gap's "pata, pata" becomes "nip, tik": her second
   quick turn is a rim tap, 20 ms before her hand is out of the dough.

### What the claims permit

With these five slips planted in a copy, `stet prove --thorough` still proved all 201 claims. None
is in the program, and README.md now says that these jobs are only tested.

- A turner's pinch is never made, so her taste is never answered.
- Ama always counts as listening for a beat, so she answers every taste at once, with no pinch.
- A full turn splashes the dough, and doesn't turn it.
- The take keeps its notes at twice their speed.
- Carrying on keeps the beat, the swings, a waiting taste and the answer.

## 2027-01-09, a second look (ca07e8e)

**Three bugs, all where Space meets the mouse.** I found none in the rules, the take or the file.

### Bugs, worst first

Each was seen on the built page in Chromium at 1280 by 800, with mouse and key events sent to the
browser.

1. **After you back out of a click, Space presses that button anyway, and the batch is lost.** Choose
   **Just listen**, wait 85 s, listen back, and click **Pause** at 0:02. Press the mouse on
   **Carry on from here**, slide off it and let go, which rightly does nothing. Now press Space.
   - Right: the playback goes on. README.md says that its keys "work wherever the focus is, except
     that Space presses a button that you've reached by keyboard", and this one wasn't.
   - Seen: it carried on. The take went from 1:25 to 0:02, and the finished fufu to 4%, for good.
   - It's the same while playing. Pound ten times, back out of a click on **Start over**, and press
     Space, which README.md says pounds. No blow was heard, the dough went from 15% to 0%, and the
     take was gone.
2. **A beat that falls during a click is dropped, and can undo the click.** In **I pound**, press
   Space every 0.6 s, and bring Kofi in on the seventh beat: the mouse goes down on **Second pestle**
   30 ms before Space does, and comes up 60 ms after.
   - Right: that blow lands, and Kofi joins. README.md has Space pound, and the blow land within
     65 ms of the press.
   - Seen: Kofi joined, but there was no blow. In **I turn** there was no turn. A click on **Sound** or
     on **I pound** loses the blow too.
   - If Space also comes up before the mouse does, the blow is lost and the switch is left as it was:
     Kofi doesn't join, or the sound stays on.
3. **The playback can run while the mouse holds the slider.** After 12 s of **Just listen**, listen
   back and pause. Hold the mouse down on the slider at 0:02, and press Space.
   - Right: it stays at 0:02 until you let go. README.md says "The playback waits while a finger or
     the mouse holds the slider."
   - Seen: three seconds later, with the mouse still down, it was at 0:05 and had sounded its notes.

### For the owner to decide, worst first

The first review's five are still open.

1. **A double click on Back to the mortar or Carry on from here plays a pad.** The pads come back
   under the pointer, and take the second click. At 1280 by 800 in **I turn**, a double click on
   **Back to the mortar** splashes the dough, where README.md has you "back just where you were". At
   other sizes it's a blow or a rim tap. Should a pad ignore that click?
2. **On a phone held sideways, the only way out that the dialog shows is Make another.** At 844 by
   390 and 667 by 375, **Play on** is wholly below its edge until you scroll, and **Make another**
   discards the take without asking. **Listen back** does show, but it returns to the dialog.
3. **J, K, L and T do nothing on a Russian keyboard layout,** since they go by the letter and not by
   the key. The pads still show those letters.

### What I tried

- Saving real files: a take of one note, twice; five takes that end close to 10 or 11 s; a whole batch
  played with the sound off; and the same after carrying on from 0:20. Their lengths were right. So
  were the notes' times in the five, and the first 20 s were the same before and after carrying on.
  By measure, the batch's sound falls from about 1,700 Hz to about 500 Hz.
- Five minutes in real time of fast pounding, rim taps and aiming, with Kofi, which made some 7,800
  notes. It kept 58 to 60 frames a second, and so did the parts that I played back. It saved in 27 s
  without clipping, while I played on.
- Ten cycles of up to four gaps, in both roles, with and without Kofi, exact and with each beat up to
  50 ms off. Once an exact one had been played twice, it never kept the player waiting. In 200 random
  runs of controls that ended in **Just listen**, Esi never stalled, and no splash or taste was left
  waiting. These ran the rules alone.
- Serving, listening back, going back and making another at ten sizes from 320 by 568 to 1920 by 1080,
  with a second press on **Serve it**. Aiming by mouse and by touch at four sizes.
- Switching tabs with Space held, and leaving the page and coming back by the browser's Back.

I didn't listen to the sound, or try a real phone, a screen reader or another browser.
