// Pressing a pad and letting it go, and what's holding each one down meanwhile.
import ./clock
import ./mortar { Move }
import ./playback
import ./session
import ./speaker { Speaker }
import ./work { Work }

// The main pad pounds or turns, as the player's role has it.
pub type Pad = main | fill(Move) | rim

// A pad's key and several pointers may all be holding it, and each can only let go for itself.
pub type Holder = key | pointer(id: Int) | click

data Grip { pad: Pad, holder: Holder }

var grips: List<Grip> = []
pub live pads_down = @grips.map(grip => grip.pad)

// `time` is when the player pressed it, on the frame clock.
pub fn press(pad: Pad, holder: Holder, time: F64) {
  // While the player listens back, a pad plays nothing and leaves the work alone.
  claim if old playback.is_listening_back {
    Speaker.play never called
      and clock.tick never called
      and session.change never called
      and Work.tap never called
  }

  if playback.is_listening_back { return }
  Speaker.wake()
  clock.catch_up(time)
  @grips.push(Grip { pad, holder })
  session.change(match pad {
    :main => if session.role == :turner { :turn } else { :pound }
    :fill(move) => :fill(move)
    :rim => :tap_rim
  })

  // Her note shouldn't have to wait for a frame.
  clock.tick(time)
}

pub fn release(pad: Pad, holder: Holder) {
  @grips.retain(grip => grip != Grip { pad, holder })
  if not @pads_down.has(:main) { session.change(:let_go) }
}

pub fn is_held_by(pad: Pad, holder: Holder) -> Bool { @grips.has(Grip { pad, holder }) }

pub fn press_briefly(pad: Pad, time: F64) {
  press(pad, :click, time)
  release(pad, :click)
}

pub fn release_all() {
  for grip in copy @grips { release(grip.pad, grip.holder) }
}

// A key that's let go in another window is never reported.
task release_on_blur {
  loop {
    await Window.wait_for(["blur"])
    release_all()
  }
}
