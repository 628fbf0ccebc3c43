// A die is drawn as the nearest of the familiar solids, so that its size shows at a glance.
import ./rope { Sides }

table outline(sides: Sides) -> Str {
  2       => "M 24 6 a 18 18 0 1 0 0.01 0 Z"
  3..=4   => "M 24 1 L 47 40 H 1 Z"
  5..=6   => "M 6 6 H 42 V 42 H 6 Z"
  7..=10  => "M 24 1 L 47 24 L 24 47 L 1 24 Z"
  11..=15 => "M 24 2 L 46 18 L 38 44 H 10 L 2 18 Z"
  else    => "M 24 1 L 44 12.5 V 35.5 L 24 47 L 4 35.5 V 12.5 Z"
}

table facets(sides: Sides) -> Str {
  2       => "M 24 10 a 14 14 0 1 0 0.01 0"
  3..=4   => "M 24 1 V 9 L 40 36 H 8 L 24 9 M 47 40 L 40 36 M 1 40 L 8 36"
  5..=6   => "M 10 10 H 38 V 38 H 10 Z"
  7..=10  => "M 24 1 L 38 30 L 24 38 L 10 30 Z M 47 24 L 38 30 M 1 24 L 10 30 M 24 38 V 47"
  11..=15 => "M 24 2 V 9 L 39 20 L 34 38 H 14 L 9 20 L 24 9 M 46 18 L 39 20 M 2 18 L 9 20 M 38 44 L 34 38 M 10 44 L 14 38"
  else    => "M 24 1 V 7 L 40 35 H 8 L 24 7 L 44 12.5 L 40 35 L 24 47 L 8 35 L 4 12.5 L 24 7"
}

// The die takes its colors from --die and --die-ink.
pub view DieShape(sides: Sides, label: Str) {
  <svg viewBox="0 0 48 48" aria-hidden="true">
    <path class="solid" d={outline(sides)}/>
    <path class="facets" d={facets(sides)}/>
    <text x="24" y="30.5">{label}</text>
  </svg>
}
