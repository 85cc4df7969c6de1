# Reviews

## 2027-01-09, after the Taste pad (d65fcfd)

**No bug found.** Five things below are for the owner to decide.

### What I tried

All of it was on the built page in Chromium, apart from the sweeps, which ran the rules alone.

- 14 random sessions of every pad, hold, aim and role, each listened back to four times, and then
  gone back to or carried on from. The playback always had just the sounds that were played, and the
  dough was as it had been. Nothing panicked.
- Eight more with Kofi, to try proved rules on the page. No blow landed while a hand was in, and no
  partner landed too soon after either pestle.
- Sweeps of a taste's wait at gaps from 0.4 to 0.8 s, steady and wobbly, with and without Kofi; of a
  fill at every tick of a gap; and of whole batches at gaps from 0.25 to 2 s.
- Keys with nothing in focus and in the serving dialog, a slider let go far from its track, a second
  finger on Taste while the first holds the hand in, and five sizes of screen.
- Over five minutes in real time. It kept 60 frames a second, both playing and listening back.

I didn't listen to the sound, save a file, or try a real phone or another browser.

### For the owner to decide, worst first

1. **In a quick beat, a taste is never answered, and its promise hides all other advice.** In
   **I pound**, press Space every 0.45 s, press T after the eighth blow, and keep going. The ticket has
   Ama taste in place of her next move. She made 200 moves in 90 s and never tasted, and the advice
   stayed "Ama will taste it.", even once the fufu was ready. The answer came only when I stopped.
   With Kofi it's the same at 0.55 s. With him at 0.4 s, T also takes away "Ama won't risk her hand
   in those gaps. Slow down…", so nothing says why the dough is still at 6% a minute later.
   README.md has the taste wait, since a pinch doesn't fit such a gap. Should the page say so, or
   answer without a pinch?
2. **One press can lose a whole batch, with no question and no way back.** After 80 s of
   **Just listen**, the fufu is ready. **Start over** then discards it and its take. So does
   **Listen back**, **Pause** at 0:00 and **Carry on from here**. And nothing says that the take is
   full until you listen back: after turning every 1.6 s for 6 min 24 s, carrying on from its very end
   took the dough from 99% to 85%. README.md gives each rule, but its reason for not asking is that a
   batch takes about a minute, and a take can hold five.
3. **Two late fills put Ama well off the beat.** In **I turn** with Kofi, turn every 0.55 s. After the
   fifth turn, press K at 0.43 s and T at 0.53 s. Her blow in the next gap lands 0.2 s late, or 0.09 s
   without Kofi. README.md allows a pinch 70 ms, which held for any one fill, and doesn't speak of two.
4. **A turner's second T can change what Ama plays.** On a fresh page in **I turn**, press K, T and T,
   60 ms apart. The ticket says that pressing again while a taste waits adds nothing. There's one nip,
   but Ama strikes three blows, from 0.53 s on. Without the second T she strikes four, from 0.47 s on.
   README.md says that this press can be a beat.
5. **Ama's pinch can cost her two moves.** Choose **Just listen**, and press T 2.5 s later. The ticket
   has it take the place of her next move. That gap's "pata, pata" becomes "nip, tik": her second
   quick turn is a rim tap, 20 ms before her hand is out of the dough.

### What the claims permit

With these five slips planted in a copy, `stet prove --thorough` still proved all 201 claims. None
is in the program, and README.md now says that these jobs are only tested.

- A turner's pinch is never made, so her taste is never answered.
- Ama always counts as listening for a beat, so she answers every taste at once, with no pinch.
- A full turn splashes the dough, and doesn't turn it.
- The take keeps its notes at twice their speed.
- Carrying on keeps the beat, the swings, a waiting taste and the answer.
