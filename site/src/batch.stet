// What has gone into this batch of fufu.
import ./mortar { Blow }
import ./note { Sound }
import ./portion { Percent }
import ./point

// A blow is kept at each of these steps of readiness, from 0 to 100.
const keepsake_step = 20

pub data Batch {
  blows: Int = 0,
  turns: Int = 0,
  splashes: Int = 0,
  taps: Int = 0,
  keepsakes: List<Blow> = [],
}

// `readiness` is that of the dough just after the sound.
pub fn Batch.add(edit self, sound: Sound, readiness: Percent) {
  match sound {
    :blow(blow) => {
      @blows += 1
      if readiness >= keepsake_step * @keepsakes.size { @keepsakes.push(blow) }
    }
    :hand(:splash, _) => @splashes += 1
    :hand(:turn | :quick_turn, _) => @turns += 1
    :hand(:pinch, _) => {}
    :tap => @taps += 1
  }
}

test "the tally counts each kind of move, but leaves a pinch out" {
  var batch = Batch {}
  for move in mortar.Move.all { batch.add(:hand(move, portion.feel_of([])), 0) }
  expect batch == Batch { turns: 2, splashes: 1 }
}

test "the first blow is kept, and then the first at each fifth of the way" {
  var batch = Batch {}
  feel = portion.feel_of([])
  for readiness in [2, 19, 20, 21, 45, 59, 60, 85, 99, 100, 100] {
    blow = Blow { pestle: :first, aim: point.Point { x: readiness }, feel }
    batch.add(:blow(blow), readiness)
  }

  expect batch.keepsakes.map(blow => Int(blow.aim.x)) == [2, 20, 45, 60, 85, 100]
}
