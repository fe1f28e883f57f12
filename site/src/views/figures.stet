// Small drawings for use inside an <svg>. Each stands at the origin.
import ../rules/music { Length }

// The goat faces right, and wears a blanket in its voice's color.
pub view GoatFigure() {
  <g class="goat-figure">
    <path class="legs" d="M-10 -11 -12 0M-6 -10 -5 0M5 -10 4 0M9 -11 11 0"/>
    <path class="horn" d="M13 -31Q10 -40 2 -38M16 -31Q15 -41 8 -42"/>
    <path
      class="coat"
      d="M-13 -20 -19 -26 -17 -16Q-16 -7 -6 -7H5Q13 -7 14 -19L18 -19 19 -12 22 -20Q26 -21 24 -25L18 -32Q11 -35 8 -28L5 -23H-7Z"
    />
    <path class="blanket" d="M-9 -23H4L5 -10Q-2 -7 -10 -10Z"/>
    <path class="coat" d="M11 -29Q4 -32 2 -28 6 -25 11 -27"/>
    <circle class="ink" cx="17" cy="-27" r="1.3"/>
  </g>
}

type Mood = asleep | awake | gloating

table mood_at(markup: Int) -> Mood {
  0     => :asleep
  1..=4 => :awake
  else  => :gloating
}

// A troll sleeps at its starting toll, and swells as the toll rises.
pub view TrollFigure(markup: Int) {
  mood = mood_at(markup)

  <g class="troll {mood.name}" style.scale="{90 + 6 * min(markup, 9)}%">
    <path class="hair" d="M-8 -17 -10 -26 -4 -22 -1 -30 3 -22 9 -27 8 -17Z"/>
    <path class="skin" d="M-10 -14 -20 -18Q-19 -7 -11 -6ZM10 -14 20 -18Q19 -7 11 -6Z"/>
    <path class="skin" d="M-13 4V-8A13 13 0 0 1 13 -8V4Z"/>
    if mood == :asleep {
      <path class="line" d="M-9 -12q3 3 6 0M3 -12q3 3 6 0"/>
    } else {
      for x in [-5, 5] {
        <circle class="eye" cx={x} cy="-12" r="3.4"/>
        <circle class="ink" cx={x} cy="-12" r="1.4"/>
      }
    }
    if mood == :gloating { <path class="grin" d="M-9 -5Q0 6 9 -5Z"/> }
    <ellipse class="nose" cy="-7" rx="4" ry="4.4"/>
  </g>
}

// A note as it's written in music.
pub view NoteSymbol(length: Length) {
  <g class="note-symbol">
    <ellipse
      class.hollow={length.steps >= Length.half.steps}
      rx="3.5"
      ry="2.5"
      transform="translate(0 5) rotate(-20)"
    />
    if length != :whole { <path d="M3.3 4V-8"/> }
    if length == :eighth { <path d="M3.3 -8q0 3 3 5t1 5"/> }
    if length is :dotted_quarter | :dotted_half { <circle cx="7.5" cy="5" r="0.8"/> }
  </g>
}

pub view Hut() {
  <g class="hut">
    <path class="coat" d="M-9 0V-13H9V0Z"/>
    <path class="blanket" d="M-13 -12 0 -25 13 -12Z"/>
    <path class="ink" d="M-3 0V-6a3 3 0 0 1 6 0V0Z"/>
  </g>
}

pub view Flag() {
  <g class="flag">
    <path class="horn" d="M-5 0V-30"/>
    <path class="blanket" d="M-5 -31 14 -24 -5 -16Z"/>
  </g>
}

pub view Fir() {
  <path class="fir" d="M0 -27 7 -16H4L10 -4H2V0H-2V-4H-10L-4 -16H-7Z"/>
}
