// The giant's parts, as groups for the scene's SVG.
import ./remarks { Mood }

table brows(mood: Mood) -> Str {
  :calm             => "M 207 88 q 14 -7 29 -1 M 264 85 q 15 -9 29 0"
  :straining        => "M 207 86 q 15 1 30 9 M 263 91 q 15 -10 30 -8"
  :glad             => "M 207 86 q 14 -10 29 -4 M 264 82 q 15 -6 29 4"
  :worried or :glum => "M 206 94 q 17 -1 29 -11 M 265 83 q 12 10 29 11"
}

table mouth(mood: Mood) -> Str {
  :calm      => "M 236 160 q 14 10 28 0 q -14 3 -28 0"
  :worried   => "M 244 164 a 6 5 0 1 0 0 -0.1"
  :straining => "M 237 161 h 26 v 2 h -26 Z"
  :glad      => "M 228 152 h 44 q -2 28 -22 28 t -22 -28"
  :glum      => "M 235 170 q 15 -17 30 0 q -15 -7 -30 0"
}

pub view Giant(mood: Mood) {
  <path class="coat" d="M 78 340 C 70 215 125 160 250 155 C 375 160 430 215 422 340 Z"/>
  <path class="tape" d="M 186 166 Q 160 240 176 330 M 314 166 Q 344 230 330 330"/>
  <path class="inches" d="M 189 166 Q 163 240 179 330 M 311 166 Q 341 230 327 330"/>
  <g class="head" class.laughing={mood == :glad}>
    <ellipse class="skin" cx="182" cy="112" rx="12" ry="17"/>
    <ellipse class="skin" cx="318" cy="112" rx="12" ry="17"/>
    <ellipse class="skin" cx="250" cy="108" rx="67" ry="68"/>
    <circle class="cheek" cx="207" cy="130" r="13"/>
    <circle class="cheek" cx="293" cy="130" r="13"/>
    <path
      class="hair"
      d="M 184 112 q -16 26 -6 48 q -10 26 8 44 q -2 26 22 36 q 8 26 30 26 q 12 14 24 0 q 22 0 30 -26 q 24 -10 22 -36 q 18 -18 8 -44 q 10 -22 -6 -48 q -6 34 -36 32 h -60 q -30 2 -36 -32"
    />
    <path
      class="curls"
      d="M 198 176 q 2 16 12 24 M 302 176 q -2 16 -12 24 M 226 224 q 2 14 12 22 M 274 224 q -2 14 -12 22"
    />
    <path class="mouth" d={mouth(mood)}/>
    if mood == :straining {
      <path class="tongue" d="M 251 162 h 12 q 3 14 -5 14 t -7 -14"/>
    }
    <path
      class="hair"
      d="M 250 136 q -26 -4 -34 10 q -8 8 -16 4 q 22 20 50 0 q 28 20 50 0 q -8 4 -16 -4 q -8 -14 -34 -10"
    />
    <Eye x={223} mood={mood} is_shut={mood == :straining}/>
    <Eye x={277} mood={mood} is_shut={false}/>
    <path class="spectacles" d="M 241 107 q 9 -7 18 0 M 205 107 l -20 -6 M 295 107 l 20 -6"/>
    <ellipse class="nose" cx="250" cy="129" rx="16" ry="14"/>
    <path class="cap" d="M 187 66 C 182 6 318 6 313 66 Z"/>
    <path class="brim" d="M 186 74 Q 250 48 314 74"/>
    <path class="ribs" d="M 186 74 Q 250 48 314 74"/>
    <path class="brows" d={brows(mood)}/>
    <Gull/>
  </g>
}

view Eye(x: Int, mood: Mood, is_shut: Bool) {
  <g transform="translate({x} 109)">
    if mood == :glad {
      <path class="lid" d="M -9 3 q 9 -12 18 0"/>
    } else if is_shut or mood == :glum {
      <path class="lid" d="M -9 0 q 9 7 18 0"/>
    } else {
      <ellipse rx="11" ry="9" fill="white"/>
      <circle cx="2.5" cy="3" r="5" fill="#22303c"/>
      <circle cx="4" cy="1" r="1.5" fill="white"/>
    }
    <circle class="spectacles" r="18"/>
  </g>
}

view Gull() {
  <g transform="translate(272 14)">
    <path d="M 0 3 v 7 M 3 3 v 8 M 9 -6 l 5 1" stroke="#e09a2c" stroke-width="1.4"/>
    <path d="M -11 -3 h 13 a 4 4 0 1 1 7 0 q 0 8 -8 8 t -12 -8" fill="white"/>
    <path d="M -11 -3 h 14 q -4 8 -14 0" fill="#8d9ba5"/>
  </g>
}

// The hand pinches at the origin and points to the right, with its little finger raised.
pub view Hand() {
  live fingers = "M -48 -10 Q -22 -30 -3 -8 M -45 22 Q -18 28 -3 8 M -54 -10 Q -44 -40 -22 -39 M -65 -2 Q -72 -34 -58 -52"

  <path class="sleeve" d="M -66 34 L -110 170"/>
  <path class="cuff" d="M -62 24 l -5 15"/>
  <path class="finger-edges" d={@fingers}/>
  <circle class="skin" cx="-51" cy="6" r="27"/>
  <path class="fingers" d={@fingers}/>
}
