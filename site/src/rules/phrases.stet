// A phrase is one goat's walk from home to pasture. It holds all that's needed to play it again,
// even after its bridges have gone.
import json { Json }
import ./count { Count }
import ./fjord { Fjord, Goat }
import ./islands { Island, Span, name_of }
import ./music { Pitch, Steps, Voice }
import ./routes { Coins, Prices, crosses }

// One bridge of a walk, and the note that it plays from the step `start`.
pub data Crossing {
  from: Island,
  to: Island,
  toll: Coins,
  pitch: Pitch,
  start: Count,
  steps: Steps,
}

pub fn Crossing.span(self) -> Span {
  claim result.first == min(@from, @to) and result.second == max(@from, @to)

  Span(@from, @to)
}

// The first step after the crossing.
pub fn Crossing.end(self) -> Int { @start + @steps }

pub fn Crossing.is_under_way(self, step: Int) -> Bool { @start <= step and step - @start < @steps }

// What's left of the crossing for someone who starts listening at `step`.
pub fn Crossing.remainder_at(self, step: Int) -> Crossing? {
  claim every other: Int {
    (result is some(rest) and rest.is_under_way(other)) == (@is_under_way(other) and other >= step)
  }

  claim if result is some(rest) { rest.pitch == @pitch }

  if @end() <= step { return none }
  start = max(@start, step)
  Crossing { ..self, start, steps: @end() - start }
}

// Variation 0 is the theme.
pub data Phrase { voice: Voice, variation: Count, crossings: List<Crossing> }
  where crossings.size > 0

pub Phrase is Json

pub fn Phrase.start(self) -> Int { @crossings[0].start }
pub fn Phrase.last(self) -> Crossing { @crossings[@crossings.size - 1] }
pub fn Phrase.end(self) -> Int { @last().end() }

// What the route cost at the prices that were posted when the goat left.
pub fn Phrase.fare(self) -> Int { @crossings.sum(crossing => crossing.toll) }

pub fn Phrase.stops(self) -> List<Island> {
  [@crossings[0].from] + @crossings.map(crossing => crossing.to)
}

pub fn Phrase.crossing_at(self, step: Int) -> Crossing? {
  @crossings.first_where(crossing => crossing.is_under_way(step))
}

pub fn Phrase.until(self, step: Int) -> Phrase {
  require step > @start()
  claim result.voice == @voice and result.variation == @variation
  claim result.start() == @start() and result.end() <= step
  claim if every crossing in @crossings { crossing.start + crossing.steps <= step } {
    result == self
  }

  begun = @crossings.filter(crossing => crossing.start < step)
  Phrase {
    ..self,
    crossings: begun.map(it => Crossing { ..it, steps: min(it.steps, step - it.start) }),
  }
}

pub fn Phrase.title(self) -> Text {
  claim (result == "Theme") == (@variation == 0)

  if @variation == 0 { "Theme" } else { "Variation {@variation}" }
}

pub fn Phrase.route_text(self) -> Text { @stops().map(name_of).join(" → ") }

// A crossing apart from its phrase. A phrase's first note says which variation it `opens`.
pub data Note { voice: Voice, crossing: Crossing, opens: Count? }

pub fn Phrase.notes(self) -> List<Note> {
  @crossings.map(crossing => Note {
    voice: @voice,
    crossing,
    opens: if crossing.start == @start() { @variation } else { none },
  })
}

// A crossing has its bridge's note and duration, and the toll that was posted there.
pub spec fn plays_its_bridge(
  crossing: Crossing,
  fjord: Fjord,
  prices: Prices,
  voice: Voice,
  goat: Goat,
) -> Bool {
  fjord.bridges.get(crossing.span()) is some(bridge)
    and crossing.pitch == voice.sings(fjord.settings.scale, bridge.degree)
    and crossing.steps == (if goat.plods { 2 * bridge.length.steps } else { bridge.length.steps })
    and prices.get(crossing.span()) == crossing.toll
}

// Each crossing begins where and when the one before it ended.
pub spec fn is_unbroken(crossings: [Crossing]) -> Bool {
  every i in 1..crossings.size {
    crossings[i].from == crossings[i - 1].to
      and crossings[i].start == crossings[i - 1].start + crossings[i - 1].steps
  }
}

pub spec fn Phrase.goes_over(self, span: Span) -> Bool {
  opaque

  any crossing in @crossings { crossing.span() == span }
}

// Sets a route to music, for a goat that leaves at the step `start`.
pub fn compose(
  fjord: Fjord,
  prices: Prices,
  voice: Voice,
  goat: Goat,
  stops: [Island],
  start: Count,
  variation: Count,
) -> Phrase {
  require stops.size > 1
  claim result.voice == voice and result.start() == start and result.stops() == stops
  claim result.variation == variation
  claim every crossing in result.crossings {
    plays_its_bridge(crossing, fjord, prices, voice, goat)
  }

  claim is_unbroken(result.crossings)
  claim every span: Span { result.goes_over(span) == crosses(stops, span) }

  var crossings = List<Crossing>(), step = start
  for i in 1..stops.size {
    invariant crossings.size == i - 1

    // The crossings so far spell out the route as far as the last stop.
    invariant every k, crossing in crossings {
      crossing.from == stops[k] and crossing.to == stops[k + 1]
    }

    invariant if i == 1 { step == start } else { crossings[0].start == start }
    invariant if crossings.last() is some(last) { step == last.start + last.steps }

    (from, to) = (stops[i - 1], stops[i])
    bridge = fjord.bridges.get(Span(from, to)) else panic("a route keeps to the bridges")
    toll = prices.get(Span(from, to)) else panic("every bridge has a price")
    pitch = voice.sings(fjord.settings.scale, bridge.degree)
    steps = bridge.length.steps * (if goat.plods { 2 } else { 1 })
    crossings.push(Crossing { from, to, toll, pitch, start: step, steps })
    step += steps
  }

  Phrase { voice, variation, crossings }
}
