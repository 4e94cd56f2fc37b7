// The clerk, in his green eyeshade.

pub table Mood | mouth: Literal {
  calm         | "M27 46 h10"
  startled     | "M29.5 46 a2.5 3 0 1 0 5 0 a2.5 3 0 1 0 -5 0"
  puzzled      | "M26 48 q5 -5 12 -1"
  pleased      | "M25 44 q7 7 14 0"
}

pub view Portrait(mood: Mood) {
  <svg
    viewBox="0 0 64 64"
    width="56"
    height="56"
    role="img"
    aria-label="The clerk looks {mood.name}"
  >
    <rect width="64" height="64" rx="12" fill="#34504f"/>
    <path d="M8 64 q2 -11 16 -12 h16 q14 1 16 12 z" fill="#f4f1e8"/>
    <path d="M24 55 l16 7 v-7 l-16 7 z" fill="#d8352a"/>
    <ellipse cx="32" cy="29" rx="20" ry="9" fill="#c9ccc8"/>
    <ellipse cx="32" cy="31" rx="17" ry="23" fill="#d9a577"/>
    <path d="M16 17 q16 -5 32 0 l6 10 q-22 -5 -44 0 z" fill="#2f9e63"/>
    <g stroke="#2a1c12" stroke-width="1.8" stroke-linecap="round">
      for x in [24, 40] {
        <circle cx={x} cy="34" r="5.8" fill="#fdf6e6"/>
        <circle cx={x - 1} cy="34" r="1" fill="#2a1c12"/>
      }
      <path d="M30 33 h4"/>
      <path d={mood.mouth} fill="none"/>
    </g>
  </svg>
}
