// The harbor that the giant stands in. It runs past the scene's edges, to fill a frame of any
// shape.
import math { pi }

// `progress` goes from 0 at the first needle to 1 after the last, and the sun crosses with it.
pub view Backdrop(progress: F64) {
  <circle
    class="sun"
    cx={35.0 + 430.0 * progress}
    cy={170.0 - 135.0 * (progress * pi).sin()}
    r="26"
  />
  <g class="clouds">
    <path d="M 20 84 h 80 M 45 72 h 30 M 385 62 h 85 M 405 50 h 36 M -130 120 h 70 M 560 130 h 70"/>
  </g>
  <path
    fill="#8fb2a4"
    d="M -900 320 L -200 250 Q -40 170 120 270 H 380 Q 520 190 700 260 L 1400 320 Z"
  />
}

pub view Foreground() {
  <rect fill="#4a8ba3" x="-900" y="312" width="2300" height="30"/>
  <path class="waves" d="M 150 324 h 20 m 30 8 h 26 m 40 -10 h 18 m 30 9 h 22 m 90 0 h 24"/>
  <path fill="#6d9468" d="M -900 342 V 310 L -40 292 Q 80 284 135 342 Z"/>
  <path fill="#77808a" d="M 448 326 l 12 -20 h 34 l 16 20 Z"/>
  <House x={6} y={298}/>
  <House x={28} y={301}/>
  <House x={51} y={308}/>
  <House x={20} y={326}/>
  <House x={74} y={322}/>
  <g transform="translate(477 307)">
    <path fill="#fffaee" d="M -9 0 l 3 -44 h 12 l 3 44 Z"/>
    <path fill="#ffe08a" d="M -5 -44 v -8 h 10 v 8 Z"/>
    <path
      fill="#c4432f"
      d="M -8 -10 v -9 h 16 v 9 Z M -7 -28 v -8 h 14 v 8 Z M -8 -52 l 8 -8 l 8 8 Z"
    />
  </g>
  <g transform="translate(232 320)">
    <g class="ship">
      <path fill="#fffaee" d="M -1 -9 v -34 q -16 16 -18 34 Z M 2 -9 v -28 q 14 12 16 28 Z"/>
      <path fill="#6b4226" d="M -23 -7 h 48 l -9 10 h -32 Z M -1 -7 v -39 h 2 v 39 Z"/>
    </g>
  </g>
}

view House(x: Int, y: Int) {
  <g transform="translate({x} {y})">
    <path fill="#fffaee" d="M 0 0 v -12 h 17 v 12 Z"/>
    <path fill="#b5533c" d="M -2 -12 l 10.5 -9 l 10.5 9 Z"/>
    <path fill="#35607a" d="M 3 0 v -7 h 4 v 7 Z M 10 -4 v -4 h 4 v 4 Z"/>
  </g>
}
