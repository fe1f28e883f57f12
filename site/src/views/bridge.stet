// A bridge on the map. Its deck goes under the islands, and its troll over them. The goats pass in
// front of the troll and behind its sign, so they never hide a toll.
import ../rules/fjord { Bridge }
import ../rules/geometry { Point, ends_of }
import ../rules/islands { Span }
import ../rules/music { Pitch, pitch_name }
import ../state/workshop
import ./figures { NoteSymbol, TrollFigure }

// A note has the same color in every octave.
pub fn hue_of(pitch: Pitch) -> Int { (pitch % 12 * 30 + 150) % 360 }

pub view Deck(span: Span) {
  (from, to) = ends_of(workshop.fjord, span.first, span.second) else return
  line = "M{from.text()} {to.text()}"

  <g
    class="deck"
    role="presentation"
    class.selected={workshop.selected == :bridge(span)}
    on.click={workshop.select(:bridge(span))}
  >
    <path class="shadow" d={line} transform="translate(0 7)"/>
    <path class="beams" d={line}/>
    <path class="planks" d={line}/>
  </g>
}

pub view Troll(markup: Int, at: Point) {
  <g transform="translate({at.text()}) translate(0 -6)"><TrollFigure markup={markup}/></g>
}

pub view TollSign(span: Span, bridge: Bridge, toll: Int, at: Point) {
  pitch = workshop.fjord.settings.scale.pitch(bridge.degree)
  coin_width = max(26, 8 + 9 * "{toll}".size)

  <g
    class="sign"
    class.selected={workshop.selected == :bridge(span)}
    role="button"
    tabindex="0"
    aria-label="{span.label()}: {pitch_name(pitch)}, {bridge.length.label()}, {toll.with_noun("coin", "coins")}"
    on.click={workshop.select(:bridge(span))}
    on.keydown.enter={workshop.select_by_key(:bridge(span))}
    data-span={span.label()}
    transform="translate({at.text()})"
  >
    // This lies over the troll, so that a click there is one on its sign.
    <ellipse class="reach" cy="-20" rx="20" ry="19"/>
    <rect
      class="board"
      x="-36"
      y="-5"
      width="58"
      height="24"
      rx="6"
      fill="oklch(0.88 0.075 {hue_of(pitch)})"
    />
    <text class="pitch" x="-22" y="12">{pitch_name(pitch)}</text>
    <g transform="translate(-4 7)"><NoteSymbol length={bridge.length}/></g>
    <g class="coin" key={toll}>
      <rect x="10" y="-6" width={coin_width} height="26" rx="13"/>
      <text class="toll" x={10 + coin_width / 2} y="12">"{toll}"</text>
    </g>
  </g>
}
