// The people round the mortar. Their clothes take the color of the group that they're drawn in.
import ./cast { Person }
import ./pose { Pounding, Spot, Turning, spot }

// The print on everyone's cloth.
pub view Print() {
  <pattern id="print" width="36" height="44" patternUnits="userSpaceOnUse">
    <path class="print-line" d="M 0 11 L 9 3 L 18 11 L 27 3 L 36 11"/>
    <path class="print-shape" d="M 9 20 l 7 9 l -7 9 l -7 -9 Z"/>
    <circle class="print-dot" cx="27" cy="29" r="3.5"/>
  </pattern>
}

// All of a pounder but her nearer arm, which goes in front of the pestle.
pub view Pounder(person: Person, stance: Pounding) {
  live hip = stance.hip
  live knee = spot(304.0 + 10.0 * stance.bend, 362.0)

  <g style.color={person.color}>
    <ellipse class="shadow" cx="298" cy="447" rx="62" ry="10"/>
    <Arm class="far" shoulder={stance.shoulder} hand={stance.high_hand}/>
    <path class="leg far" d="M {@hip.xy()} L {@knee.x - 26.0} 362 L 264 432"/>
    <path class="foot far" d="M 262 438 h 22"/>
    <path class="leg" d="M {@hip.xy()} L {@knee.xy()} L 308 436"/>
    <path class="foot" d="M 306 443 h 24"/>
    <Head person={person} shoulder={stance.shoulder} nod={8.0 + 14.0 * stance.bend}/>
    <Torso hip={@hip} shoulder={stance.shoulder}/>
    if person == :kofi {
      <path class="shorts" d="M {@knee.x - 26.0} 356 L {@hip.x} {@hip.y + 12.0} L {@knee.x} 356"/>
    } else {
      <Cloth outline="M {@hip.x - 27.0} {@hip.y - 14.0} L {@hip.x + 31.0} {@hip.y - 8.0} Q {@knee.x + 30.0} 330 {@knee.x + 28.0} 402 Q 294 412 246 398 Q {@hip.x - 48.0} 304 {@hip.x - 27.0} {@hip.y - 14.0}"/>
    }
  </g>
}

pub view PestleInHand(person: Person, stance: Pounding) {
  <g style.color={person.color}>
    <g class="pestle" transform="translate({stance.foot.xy()}) rotate({stance.tilt.to_fixed(1)})">
      <path class="pole" d="M -6 -420 H 6 L 9 -44 Q 12 -22 25 -8 H -25 Q -12 -22 -9 -44 Z"/>
      <path class="pole-shade" d="M 2 -420 H 6 L 9 -44 Q 12 -22 25 -8 H 10 Q 4 -22 3 -44 Z"/>
      <path class="fibers" d="M -25 -10 Q 0 -16 25 -10 Q 31 2 0 4 Q -31 2 -25 -10"/>
    </g>
    <circle class="fist far" cx={stance.high_hand.x} cy={stance.high_hand.y} r="11.5"/>
    <Arm shoulder={stance.shoulder} hand={stance.low_hand}/>
    <circle class="fist" cx={stance.low_hand.x} cy={stance.low_hand.y} r="12"/>
  </g>
}

// She sits on a low stool and faces left, and steadies the mortar with her other hand.
pub view Turner(person: Person, stance: Turning) {
  live at_hand = "translate({stance.hand.xy()}) rotate({stance.twist.to_fixed(1)})"

  <g style.color={person.color}>
    <ellipse class="shadow" cx="660" cy="456" rx="82" ry="11"/>
    <path
      class="stool"
      d="M 650 410 Q 690 424 732 406 V 417 L 716 423 V 446 H 728 V 455 H 654 V 446 H 666 V 423 L 650 419 Z"
    />
    <Arm class="far" shoulder={stance.shoulder} hand={spot(566.0, 392.0)}/>
    <path class="leg" d="M 622 384 L 616 446"/>
    <path class="foot" d="M 618 453 h -24"/>
    <g transform="translate({2.0 * stance.shoulder.x} 0) scale(-1 1)">
      <Head person={person} shoulder={stance.shoulder} nod={18.0 + 12.0 * stance.lean}/>
    </g>
    <Torso hip={spot(688.0, 380.0)} shoulder={stance.shoulder}/>
    <Cloth outline="M 708 354 Q 738 410 696 416 Q 664 418 644 408 L 640 428 Q 618 434 599 426 L 601 382 Q 604 360 630 366 L 656 372 Q 686 372 708 354"/>
    <Arm shoulder={stance.shoulder} hand={stance.wrist()}/>
    if stance.has_morsel {
      <circle class="morsel" transform={@at_hand} cx="-18" cy="11" r="7"/>
    }
    <path
      class="palm"
      transform={@at_hand}
      d="M 16 -9 Q 0 -14 -14 -5 Q -25 3 -21 9 Q -16 10 -9 4 Q -8 13 0 10 L 17 5 Z"
    />
  </g>
}

view Cloth(outline: Str) {
  <path class="cloth" d={outline}/>
  <path fill="url(#print)" d={outline}/>
}

view Torso(hip: Spot, shoulder: Spot) {
  <path class="torso" d="M {hip.xy()} L {shoulder.toward(hip, 0.08).xy()}"/>
}

view Arm(shoulder: Spot, hand: Spot, ...g) {
  live elbow = pose.elbow(shoulder, hand)

  <g ...>
    <path class="arm" d="M {shoulder.xy()} L {@elbow.xy()} L {hand.xy()}"/>
    <path class="sleeve" d="M {shoulder.xy()} L {shoulder.toward(@elbow, 0.3).xy()}"/>
  </g>
}

// A head that faces right, and nods by that many degrees.
view Head(person: Person, shoulder: Spot, nod: F64) {
  <g transform="translate({shoulder.xy()}) rotate({nod.to_fixed(1)}) translate(3 -49)">
    <path class="neck" d="M -3 10 V 46"/>
    <path
      class="face"
      d="M -21 -4 Q -21 -26 1 -26 Q 21 -26 22 -5 L 27 6 Q 27 10 22 11 Q 23 27 7 26 Q -21 22 -21 -4"
    />
    <path class="feature" d="M 8 -2 q 4 4 9 0 M 11 14 q 4 4 10 2"/>
    if person == :kofi {
      <path
        class="hair"
        d="M -20 10 Q -32 -32 2 -32 Q 22 -32 21 -15 Q 4 -19 -2 -10 L -4 0 Q -13 -2 -13 10 Z"
      />
    } else {
      <path
        class="wrap-knot"
        d="M -14 -28 Q -22 -58 -38 -46 Q -38 -34 -24 -28 Q -48 -30 -44 -14 Q -30 -10 -14 -28"
      />
      <path class="cloth" d="M -22 8 Q -36 -26 -12 -38 Q 18 -46 23 -14 Q -6 -16 -22 8"/>
      <path class="print-line" d="M -24 -6 Q -8 -26 20 -24 M -23 -20 Q -10 -34 12 -33"/>
      <circle class="earring" cx="-7" cy="14" r="5.5"/>
    }
  </g>
}

pub view NameTag(person: Person, x: F64, y: F64) {
  <g class="name-tag" transform="translate({x} {y})" style.color={person.color}>
    <rect x="-26" y="-12" width="52" height="24" rx="12"/>
    <text y="5">{person.title}</text>
  </g>
}
