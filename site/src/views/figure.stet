// The drawing of one person.
import ../rules/group { Person }

pub view Figure(person: Person, is_squeezing: Bool) {
  <span
    class="figure skin-{person * 3 % 4} hair-{person % 3}"
    class.squeezing={is_squeezing}
    style.--hue={(person * 47 + 15) % 360}
  >
    // The arms stretch to meet the neighbors', while the body keeps its shape.
    <svg class="arms" viewBox="0 0 100 110" preserveAspectRatio="none" aria-hidden="true">
      <path class="sleeves" d="M 2 70 Q 22 68 38 50 H 62 Q 78 68 98 70"/>
      <path class="hands" d="M 1 70 h 1 M 98 70 h 1"/>
    </svg>
    <svg class="body" viewBox="0 0 50 110" aria-hidden="true">
      <path class="legs" d="M 19 82 V 106 h -4 M 31 82 V 106 h 4"/>
      <path class="shirt" d={shirt(person % 2)}/>
      <circle class="head" cx="25" cy="26" r="16"/>
      <path class="hair" d={hairstyle(person % 5)}/>
      if is_squeezing {
        <path class="cheeks" d="M 15 32 h 0.1 M 35 32 h 0.1"/>
        <path class="face" d="M 17 25 l 4 2 l -4 2 M 33 25 l -4 2 l 4 2 M 21 33 q 4 7 8 0 z"/>
      } else {
        <path class="face" d="M 19 26.5 v 1.5 M 31 26.5 v 1.5 M 22 34 q 3 2 6 0"/>
      }
    </svg>
  </span>
}

table shirt(cut: Int) -> Str {
  0    => "M 13 50 Q 14 43 25 43 Q 36 43 37 50 L 43 87 Q 25 93 7 87 Z"
  else => "M 11 52 Q 11 43 25 43 Q 39 43 39 52 V 79 Q 39 84 34 84 H 16 Q 11 84 11 79 Z"
}

table hairstyle(style: Int) -> Str {
  0    => "M 8 27 A 17 18 0 0 1 42 27 Q 32 23 25 15 Q 18 23 8 27 M 19 7 a 6 6 0 1 1 0 0.1"
  1    => "M 8 26 A 17 18 0 0 1 42 26 Q 38 22 36 17 Q 22 24 8 26"
  2    => "M 6 42 V 26 A 19 18 0 0 1 44 26 V 42 H 38 Q 41 30 38 21 H 12 Q 9 30 12 42 Z"
  3    => "M 9 28 a 7 7 0 0 1 0 -13 a 8 8 0 0 1 10 -8 a 8 8 0 0 1 12 0 a 8 8 0 0 1 10 8 a 7 7 0 0 1 0 13 Q 38 18 25 18 T 9 28"
  else => "M 9 25 L 8 13 L 15 13 L 17 5 L 23 9 L 29 3 L 32 10 L 40 9 L 41 25 Q 35 17 25 19 T 9 25"
}
