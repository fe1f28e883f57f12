// Plays a fjord by the README's rules, in the plainest way, and compares a Performance with that.
// It uses none of the rules' own functions, so it also checks those that the claims rely on.
import random
import ../helpers { fourteen_ways }
import ./fjord { Bridge, Fjord, Goat, Place }
import ./islands { Island, Span }
import ./music { Length, Voice }
import ./performance { Performance }
import ./phrases { Crossing, Phrase }

// A goat's plan has what it will do in each step to come.
type Stride = along(Span) | finishing(Span) | grazing

type Model {
  step: Int = 0,
  markups: Map<Span, Int> = Map(),
  idle_steps: Map<Span, Int> = Map(),
  plans: Map<Voice, List<Stride>> = Map(),
  variations: Map<Voice, List<List<Island>>> = Map(),
  played: List<Phrase> = [],
}

fn bridge_at(map: Fjord, span: Span) -> Bridge { map.bridges.get(span) else panic("it has gone") }

fn toll_at(map: Fjord, markups: Map<Span, Int>, span: Span) -> Int {
  bridge_at(map, span).starting_toll + (markups.get(span) else 0)
}

// Tries every way to finish a route, and gives the least by cost and then by the alphabet.
fn cheapest(
  map: Fjord,
  markups: Map<Span, Int>,
  stops: List<Island>,
  to: Island,
) -> (Int, List<Island>)? {
  here = stops[stops.size - 1]
  if here == to { return (0, stops) }
  var found = List<(Int, List<Island>)>()
  for next in 0..map.islands.size {
    if stops.has(next) or not map.bridges.has(Span(here, next)) { continue }
    (rest, route) = cheapest(map, markups, stops + [next], to) else continue
    found.push((toll_at(map, markups, Span(here, next)) + rest, route))
  }

  found.min()
}

table notes_of(voice: Voice) -> List<Int> {
  :melody  => [60, 62, 64, 67, 69, 72, 74, 76, 79, 81]
  :bass    => [36, 38, 40, 43, 45, 48, 50, 52, 55, 57]
  :harmony => [55, 57, 60, 62, 64, 67, 69, 72, 74, 76]
  :bells   => [72, 74, 76, 79, 81, 84, 86, 88, 91, 93]
}

fn Model.forget_what_has_gone(edit self, map: Fjord) {
  @markups.retain((span, _) => map.bridges.has(span))
  @idle_steps.retain((span, _) => map.bridges.has(span))
  @plans.retain(
    (voice, plan) => map.goats.has(voice)
      and not plan.any(stride => stride is :finishing(span) and not map.bridges.has(span))
  )
}

fn Model.move_goats_and_tolls(edit self, map: Fjord) {
  var taken = List<Stride>()
  for voice in Voice.all {
    if edit @plans.get(voice) is some(plan) { taken.push(plan.remove(0)) }
  }

  @plans.retain((_, plan) => not plan.is_empty())
  for span, _ in map.bridges {
    crossings = taken.count(stride => stride == :finishing(span))
    is_in_use = @plans.any((_, plan) => plan[0] == :along(span) or plan[0] == :finishing(span))
    edit markup = @markups.get_or_insert(span, 0)
    edit idle = @idle_steps.get_or_insert(span, 0)
    markup += crossings * map.settings.greed
    idle = if crossings > 0 or is_in_use { 0 } else { idle + 1 }
    if idle >= 2 * map.settings.patience { (markup, idle) = (markup * 3 / 4, 0) }
  }
}

fn Model.is_ready(self, voice: Voice, goat: Goat) -> Bool {
  @step % 4 == 0 and not @plans.has(voice) and goat.home != goat.pasture
}

fn Model.relent(edit self, map: Fjord, voice: Voice, goat: Goat) {
  if not @is_ready(voice, goat) { return }
  own = @played.filter(phrase => phrase.voice == voice)
  if own.size < 12 or own[own.size - 12..].any(phrase => phrase.variation == 0) { return }
  (_, theme) = cheapest(map, Map(), [goat.home], goat.pasture) else return
  for i in 1..theme.size { @markups[Span(theme[i - 1], theme[i])] = 0 }
}

fn Model.leave(edit self, map: Fjord, voice: Voice, goat: Goat) -> Phrase? {
  if not @is_ready(voice, goat) { return none }
  (_, stops) = try cheapest(map, @markups, [goat.home], goat.pasture)
  var plan = List<Stride>(), crossings = List<Crossing>()
  for i in 1..stops.size {
    (from, to) = (stops[i - 1], stops[i])
    span = Span(from, to)
    bridge = bridge_at(map, span)
    (toll, pitch) = (toll_at(map, @markups, span), notes_of(voice)[bridge.degree])
    steps = [1, 2, 3, 4, 6, 8][Int(bridge.length)] * (1 + Int(goat.plods))
    crossings.push(Crossing { from, to, toll, pitch, start: @step + plan.size, steps })
    plan.grow_by(steps - 1, :along(span))
    plan.push(:finishing(span))
  }

  @plans[voice] = plan + [:grazing, :grazing]
  (_, theme) = try cheapest(map, Map(), [goat.home], goat.pasture)
  if stops == theme { return Phrase { voice, variation: 0, crossings } }
  edit known = @variations.get_or_insert(voice, [])
  if not known.has(stops) { known.push(stops) }
  Phrase { voice, variation: 1 + try known.find(stops), crossings }
}

// Returns the phrases that begin in this step.
fn Model.advance(edit self, map: Fjord) -> List<Phrase> {
  @forget_what_has_gone(map)
  @move_goats_and_tolls(map)
  for voice, goat in map.goats { @relent(map, voice, goat) }
  var begun = List<Phrase>()
  for voice, goat in map.goats {
    if @leave(map, voice, goat) is some(phrase) { begun.push(phrase) }
  }

  @played.extend(begun)
  @step += 1
  begun
}

// Makes one change that a player could.
fn meddle(edit map: Fjord, edit dice: random.Rng) {
  (a, b) = (dice.below(map.islands.size), dice.below(map.islands.size))
  voice = Voice.all[dice.below(4)]
  bridge = Bridge {
    degree: dice.below(10),
    length: Length.all[dice.below(6)],
    starting_toll: 1 + dice.below(4),
  }

  match dice.below(12) {
    0..=4 => if a != b { map.set_bridge(Span(a, b), bridge) }
    5..=6 => map.remove_bridge(Span(a, b))
    7..=9 => map.set_goat(voice, Goat { home: a, pasture: b, plods: dice.below(3) == 0 })
    10 => map.remove_goat(voice)
    else => (map.settings.greed, map.settings.patience) = (1 + dice.below(9), 2 + dice.below(15))
  }
}

fn advance_both(edit real: Performance, edit model: Model, map: Fjord) {
  real.advance(map)
  begun = model.advance(map)
  expect real.departures() == begun
  expect Set.of(real.walks.keys()) == Set.of(model.plans.keys())
  for span, toll in real.prices(map) { expect toll == toll_at(map, model.markups, span) }
}

test "a performance agrees with a plain model, whatever is changed in mid-tune" (seed: u16) {
  var dice = random.new(seed), map = Fjord(), real = Performance(), model = Model {}
  for i in 0..5 { _ = map.raise_island(Place { x: 100 + 200 * i, y: 100 }) }
  for _ in 0..20 { meddle(edit map, edit dice) }
  for _ in 0..120 {
    if dice.below(4) == 0 { meddle(edit map, edit dice) }
    advance_both(edit real, edit model, map)
  }
}

// In a small fjord, a theme is seldom away for twelve phrases.
test "it agrees too where there are so many ways round that the trolls have to relent" (seed: u16) {
  var dice = random.new(seed), map = fourteen_ways(), real = Performance(), model = Model {}
  for voice in [Voice.bass, :harmony] {
    map.set_goat(voice, Goat {
      home: dice.below(4),
      pasture: dice.below(4),
      is_muted: voice == :bass,
    })
  }

  for _ in 0..200 {
    if dice.below(10) == 0 { meddle(edit map, edit dice) }
    advance_both(edit real, edit model, map)
  }
}
