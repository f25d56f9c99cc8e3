// The players. Each is drawn round the middle of its head, and its colors are in animals.css.
// They keep straight faces until the cards are turned over, so that only the ear tells.

pub view Hare(is_twitching: Bool, is_pleased: Bool) {
  <g class="hare">
    <path class="coat" d="M -72 150 C -74 84 -46 48 0 48 C 46 48 74 84 72 150 Z"/>
    <path class="pale" d="M -24 52 L 0 118 L 24 52 Z"/>
    <path
      class="lapel"
      d="M -24 52 L 0 118 L -30 88 L -24 79 L -38 72 Z M 24 52 L 0 118 L 30 88 L 24 79 L 38 72 Z"
    />
    <g class="pearls">
      for bead in -3..=3 { <circle cx={bead * 6} cy={70 - bead * bead} r="3.2"/> }
    </g>
    <g transform="translate(17 -34) rotate(9)"><HareEar is_twitching={false}/></g>
    <g transform="translate(-17 -34) rotate(-11)"><HareEar is_twitching={is_twitching}/></g>
    <path
      class="fur"
      d="M 0 -48 C 27 -48 40 -24 44 0 C 58 28 34 56 0 56 C -34 56 -58 28 -44 0 C -40 -24 -27 -48 0 -48 Z"
    />
    <path class="pale" d="M 3 14 C 20 12 32 26 28 38 C 24 52 -18 52 -22 38 C -26 26 -14 12 3 14 Z"/>
    <ellipse class="blush" cx="-33" cy="20" rx="8" ry="5"/>
    <ellipse class="blush" cx="37" cy="20" rx="7" ry="5"/>
    <g transform="translate(-17 -6)"><Eye glance={3} is_pleased={is_pleased}/></g>
    <g transform="translate(22 -6)"><Eye glance={3} is_pleased={is_pleased}/></g>
    <rect class="teeth" x="-2" y="34" width="10" height="9" rx="2"/>
    <path class="line" d="M 3 26 V 31 M 3 31 Q -3 38 -9 33 M 3 31 Q 9 38 15 33"/>
    <path class="nose" d="M -4 19 Q 3 16 10 19 Q 8 26 3 27 Q -2 26 -4 19 Z"/>
    <path class="whiskers" d="M -18 28 L -66 22 M -18 33 L -64 39 M 24 28 L 70 22 M 24 33 L 68 39"/>
  </g>
}

view HareEar(is_twitching: Bool) {
  <g class="ear" class.twitching={is_twitching}>
    <path class="fur" d="M -10 6 C -25 -30 -21 -76 0 -100 C 21 -76 25 -30 10 6 Z"/>
    <path class="inner" d="M -4 -8 C -13 -32 -11 -60 0 -76 C 11 -60 13 -32 4 -8 Z"/>
    <path class="tip" d="M -11.5 -81 Q -7 -92 0 -100 Q 7 -92 11.5 -81 Q 0 -87 -11.5 -81 Z"/>
  </g>
  if is_twitching {
    <path
      class="flutter"
      d="M -31 -88 Q -39 -74 -39 -58 M -43 -92 Q -50 -79 -51 -65 M -16 -104 L -21 -112"
    />
  }
}

pub view Fox(is_twitching: Bool, is_pleased: Bool) {
  <g class="fox">
    <g class="tail">
      <path class="fur" d="M 50 150 C 104 140 112 84 88 34 C 80 66 46 84 50 150 Z"/>
      <path
        class="pale"
        d="M 88 34 C 95 49 99 63 100 78 L 91 71 L 85 82 L 78 71 L 67 77 C 75 63 84 50 88 34 Z"
      />
    </g>
    <path class="coat" d="M -72 150 C -74 80 -46 42 0 42 C 46 42 74 80 72 150 Z"/>
    <path class="pale" d="M -26 44 L 0 120 L 26 44 Z"/>
    <path
      class="lapel"
      d="M -26 46 L 0 120 L -31 86 L -25 77 L -40 68 Z M 26 46 L 0 120 L 31 86 L 25 77 L 40 68 Z"
    />
    <path class="bow" d="M 0 70 L -16 62 V 79 Z M 0 70 L 16 62 V 79 Z"/>
    <g transform="translate(-29 -28) rotate(-16)"><FoxEar is_twitching={false}/></g>
    <g transform="translate(29 -28) rotate(16)"><FoxEar is_twitching={is_twitching}/></g>
    <path
      class="fur"
      d="M 0 -46 C 26 -46 44 -32 50 -10 L 70 12 C 52 36 20 42 -4 56 C -24 42 -52 36 -70 12 L -50 -10 C -44 -32 -26 -46 0 -46 Z"
    />
    <path
      class="pale"
      d="M -70 12 C -44 2 -18 12 -11 42 H 3 C 12 12 44 2 70 12 C 52 38 20 44 -4 58 C -24 44 -52 38 -70 12 Z"
    />
    <g transform="translate(-25 -7) rotate(8)"><Eye glance={-3} is_pleased={is_pleased}/></g>
    <g transform="translate(20 -7) rotate(-8)"><Eye glance={-3} is_pleased={is_pleased}/></g>
    <path class="nose" d="M -13 39 Q -4 35 5 39 Q 3 49 -4 50 Q -11 49 -13 39 Z"/>
    <path class="line" d="M 8 43 Q 19 41 25 32"/>
    <path class="whiskers" d="M -34 26 L -78 28 M -30 31 L -70 42 M 32 26 L 76 28 M 30 31 L 68 42"/>
  </g>
}

view FoxEar(is_twitching: Bool) {
  <g class="ear" class.twitching={is_twitching}>
    <path class="fur" d="M -23 10 C -24 -24 -14 -54 0 -72 C 14 -54 24 -24 23 10 Z"/>
    <path class="inner" d="M -12 -6 C -12 -22 -7 -38 0 -48 C 7 -38 12 -22 12 -6 Z"/>
    <path class="tip" d="M -12.5 -51 Q -7 -63 0 -72 Q 7 -63 12.5 -51 Q 0 -58 -12.5 -51 Z"/>
  </g>
  if is_twitching {
    <path class="flutter" d="M 29 -62 Q 38 -49 39 -34 M 41 -67 Q 49 -55 51 -42 M 14 -78 L 19 -87"/>
  }
}

pub view Lynx(is_twitching: Bool, is_pleased: Bool) {
  <g class="lynx">
    <path class="coat" d="M -72 150 C -74 82 -46 44 0 44 C 46 44 74 82 72 150 Z"/>
    <path class="pale" d="M -25 46 L 0 118 L 25 46 Z"/>
    <path
      class="lapel"
      d="M -25 48 L 0 118 L -31 86 L -25 77 L -39 69 Z M 25 48 L 0 118 L 31 86 L 25 77 L 39 69 Z"
    />
    <path class="brooch" d="M 0 57 L 7 66 L 0 75 L -7 66 Z"/>
    <g transform="translate(-29 -30) rotate(-13)"><LynxEar is_twitching={false}/></g>
    <g transform="translate(29 -30) rotate(13)"><LynxEar is_twitching={is_twitching}/></g>
    <path
      class="pale"
      d="M -48 -8 L -68 18 L -59 20 L -66 39 L -55 37 L -50 62 L -26 45 Q 0 56 26 45 L 50 62 L 55 37 L 66 39 L 59 20 L 68 18 L 48 -8 Z"
    />
    <path class="marks" d="M -49 18 Q -50 34 -46 47 L -37 36 Z M 49 18 Q 50 34 46 47 L 37 36 Z"/>
    <path
      class="fur"
      d="M 0 -46 C 30 -46 47 -32 51 -8 L 58 10 C 48 30 28 44 0 46 C -28 44 -48 30 -58 10 L -51 -8 C -47 -32 -30 -46 0 -46 Z"
    />
    <path
      class="stripes"
      d="M 0 -41 V -26 M -10 -39 L -8 -27 M 10 -39 L 8 -27 M -36 -3 Q -44 1 -48 10 M 36 -3 Q 44 1 48 10"
    />
    <g class="marks">
      for side in [-1, 1] {
        <circle cx={side * 23} cy="-29" r="2"/>
        <circle cx={side * 33} cy="-22" r="2"/>
        <circle cx={side * 35} cy="14" r="2"/>
      }
    </g>
    <path class="pale" d="M 0 14 C 18 9 29 22 25 34 C 20 52 -20 52 -25 34 C -29 22 -18 9 0 14 Z"/>
    <g transform="translate(-21 -7) rotate(9)"><Eye glance={0} is_pleased={is_pleased}/></g>
    <g transform="translate(21 -7) rotate(-9)"><Eye glance={0} is_pleased={is_pleased}/></g>
    <path class="line" d="M 0 23 V 29 M 0 29 Q -6 37 -14 31 M 0 29 Q 6 37 14 31"/>
    <path class="nose" d="M -8 15 Q 0 12 8 15 Q 5 22 0 24 Q -5 22 -8 15 Z"/>
    <path class="whiskers" d="M -22 25 L -80 24 M -22 30 L -78 35 M 22 25 L 80 24 M 22 30 L 78 35"/>
  </g>
}

view LynxEar(is_twitching: Bool) {
  <g class="ear" class.twitching={is_twitching}>
    <path class="fur" d="M -21 10 C -22 -16 -13 -38 0 -52 C 13 -38 22 -16 21 10 Z"/>
    <path class="inner" d="M -11 -6 C -11 -16 -6 -27 0 -34 C 6 -27 11 -16 11 -6 Z"/>
    <path
      class="tuft"
      d="M -10.5 -37 Q -6 -46 -2.5 -50 Q -6 -60 -5 -72 L -1.5 -65 Q -1 -73 1 -80 Q 3 -73 2.5 -65 L 6 -71 Q 6 -60 2.5 -50 Q 6 -46 10.5 -37 Q 0 -43 -10.5 -37 Z"
    />
  </g>
  if is_twitching {
    <path class="flutter" d="M 27 -50 Q 35 -39 36 -25 M 39 -55 Q 46 -44 48 -32 M 20 -63 L 26 -71"/>
  }
}

// `glance` is how far to the right the eye is looking.
view Eye(glance: Int, is_pleased: Bool) {
  if is_pleased {
    <path class="line bold" d="M -9 3 Q 0 -9 9 3"/>
  } else {
    <g class="eye">
      <path class="white" d="M -10 -2 H 10 C 10 11 -10 11 -10 -2 Z"/>
      <path class="pupil" d="M {glance - 5} -2 h 10 c 0 9 -10 9 -10 0 Z"/>
      <path class="line bold" d="M -11 -2 H 11"/>
    </g>
  }
}
