// Plays a fjord one step at a time.
import ./fjord { Fjord, Goat }
import ./islands { Island, Span }
import ./music {
  Voice, grazing_steps, is_first_or_third_beat, steps_between_departures, steps_per_beat,
}
import ./phrases { Phrase, compose, is_unbroken, plays_its_bridge }
import ./routes {
  Prices, are_no_lower, best_route, best_route_stays_best, crosses, is_best_route, is_cut_off,
  no_route_is_cheaper, only_one_route_is_best,
}
import ./tolls { Count, Traffic, Trolls, follows_traffic, posted_prices, starting_prices, troll_at }

// After this many variations in a row, a goat is due its theme.
const longest_streak = 12

// The routes other than its theme that each goat has taken, in the order that it found them.
type Variations = Map<Voice, List<List<Island>>>

// How many variations each voice has set out on since its last theme. A count outlasts its goat.
type Streaks = Map<Voice, Count>

fn streak_of(streaks: Streaks, voice: Voice) -> Count { streaks.get(voice) else 0 }

pub type Performance {
  pub readonly next_step: Count = 0,
  pub readonly trolls: Trolls = Map(),
  // The phrase of each goat that's away from home. Only these make a sound.
  pub readonly walks: Map<Voice, Phrase> = Map(),
  variations: Variations = Map(),
  streaks: Streaks = Map(),
}
  // The theme comes back, since no goat ever plays thirteen variations in a row.
  claim every voice: Voice { streak_of(@streaks, voice) < 13 }
  claim every voice, phrase in @walks { phrase.voice == voice }
  // Every walk began in a step that's been played, so none can be taken for a departure again.
  claim every _, phrase in @walks { phrase.start() < @next_step }

pub fn Performance.new() -> Performance {
  // Every goat is at home, and no troll has added anything.
  claim result.next_step == 0 and result.walks.is_empty() and result.trolls.is_empty()
  claim every voice: Voice { streak_of(result.streaks, voice) == 0 }

  Performance {}
}

pub fn Performance.prices(self, fjord: Fjord) -> Prices {
  // Every bridge is for hire, at no less than its starting toll, and nothing else is.
  claim every span: Span { result.has(span) == fjord.bridges.has(span) }
  claim every span, bridge in fjord.bridges {
    result.get(span) is some(toll) and toll >= bridge.starting_toll
  }

  claim every span, bridge in fjord.bridges {
    result.get(span) == bridge.starting_toll + troll_at(@trolls, span).markup
  }

  posted_prices(fjord, @trolls)
}

// The goat leaves in this step by the best route at these prices, and sings the bridges on it.
// Its phrase is called the theme just if that route is also the best at the starting tolls.
spec fn is_fair_departure(phrase: Phrase, fjord: Fjord, prices: Prices, step: Int) -> Bool {
  fjord.goats.get(phrase.voice) is some(goat)
    and phrase.start() == step
    and is_best_route(prices, phrase.stops(), goat.home, goat.pasture)
    and (phrase.variation == 0)
      == is_best_route(starting_prices(fjord), phrase.stops(), goat.home, goat.pasture)
    and is_unbroken(phrase.crossings)
    and every crossing in phrase.crossings {
      plays_its_bridge(crossing, fjord, prices, phrase.voice, goat)
    }
}

spec fn has_no_walk(prices: Prices, goat: Goat) -> Bool {
  goat.home == goat.pasture or is_cut_off(prices, goat.home, goat.pasture)
}

// The goat is still in the fjord, and so is each bridge that it hadn't got across before this step.
spec fn has_way_ahead(phrase: Phrase, fjord: Fjord, step: Int) -> Bool {
  fjord.goats.has(phrase.voice) and every crossing in phrase.crossings {
    if crossing.start + crossing.steps >= step { fjord.bridges.has(crossing.span()) }
  }
}

// A walk lasts until the goat has grazed for a beat, unless the player takes its way away.
spec fn goes_on(phrase: Phrase, fjord: Fjord, step: Int) -> Bool {
  has_way_ahead(phrase, fjord, step)
    and step < phrase.last().start + phrase.last().steps + steps_per_beat
}

// How many goats reach the far end of a bridge in this step.
spec fn arrivals(walks: [Phrase], span: Span, step: Int) -> Int {
  walks.sum(
    phrase => phrase.crossings.count(it => it.span() == span and it.start + it.steps == step)
  )
}

spec fn is_walked_on(walks: [Phrase], span: Span, step: Int) -> Bool {
  any phrase in walks {
    any it in phrase.crossings { it.span() == span and it.start <= step < it.start + it.steps }
  }
}

// A variation adds one to its voice's streak as it begins, and a theme ends the streak.
spec fn streak_after(streak: Int, walk: Phrase?, step: Int) -> Int {
  match walk {
    some(phrase) if phrase.start() == step => if phrase.variation == 0 { 0 } else { streak + 1 }
    else => streak
  }
}

// The goat's last twelve phrases have all been variations.
spec fn is_due(streaks: Streaks, voice: Voice) -> Bool { streak_of(streaks, voice) >= 12 }

spec fn sets_out_over(walk: Phrase?, span: Span, step: Int) -> Bool {
  walk is some(phrase) and phrase.start() == step and phrase.goes_over(span)
}

// The trolls post their prices first, so all the goats that leave in this step see the same ones.
pub fn Performance.advance(edit self, fjord: Fjord) {
  spec step = old @next_step
  claim @next_step == step + 1

  // A goat keeps to its route until the end, however the prices change.
  claim every voice, phrase in old @walks {
    if goes_on(phrase, fjord, step) { @walks.get(voice) == phrase }
  }

  // Any other goat that's out has just left, by the best route at the prices now posted.
  claim every voice, phrase in @walks {
    ((old @walks).get(voice) == phrase and goes_on(phrase, fjord, step))
      or (is_first_or_third_beat(step) and is_fair_departure(phrase, fjord, @prices(fjord), step))
  }

  // No goat walks on water, or plays on after it's been sent away.
  claim every _, phrase in @walks { has_way_ahead(phrase, fjord, step) }

  // A goat with no route stays at home, once any walk that it had begun is over.
  claim every voice, goat in fjord.goats {
    if is_cut_off(@prices(fjord), goat.home, goat.pasture) and @walks.get(voice) is some(phrase) {
      (old @walks).get(voice) == phrase and goes_on(phrase, fjord, step)
    }
  }

  // When it's time to leave, no goat stays at home if it has a way to go.
  claim every voice, goat in fjord.goats {
    if is_first_or_third_beat(step) { @walks.has(voice) or has_no_walk(@prices(fjord), goat) }
  }

  // The departures have each new phrase once, and nothing else.
  claim every phrase: Phrase {
    is_new = @walks.get(phrase.voice) == phrase and (old @walks).get(phrase.voice) != phrase
    @departures().count(it => it == phrase) == Int(is_new)
  }

  // Every phrase counts toward a streak, and nothing else does.
  claim every voice: Voice {
    streak_of(@streaks, voice)
      == streak_after(streak_of(old @streaks, voice), @walks.get(voice), step)
  }

  // Every troll answers to all the goats on its bridge, and to no others, unless it relents. Then
  // it's back at its starting toll.
  spec walking = (old @walks).values().filter(phrase => has_way_ahead(phrase, fjord, step))
  claim every span, _ in fjord.bridges {
    relents = any voice: Voice {
      is_due(old @streaks, voice) and sets_out_over(@walks.get(voice), span, step)
    }

    if relents {
      troll_at(@trolls, span).markup == 0
    } else {
      follows_traffic(
        troll_at(old @trolls, span),
        troll_at(@trolls, span),
        arrivals(walking, span, step),
        is_walked_on(walking, span, step),
        fjord.settings,
      )
    }
  }

  // No toll rises unless a goat has just crossed that very bridge.
  claim every span: Span {
    if troll_at(@trolls, span).markup > troll_at(old @trolls, span).markup {
      arrivals(walking, span, step) > 0
    }
  }

  claim every span, _ in @trolls { fjord.bridges.has(span) }

  now = @next_step
  @fit_to(fjord)
  prove @walks.values() == walking
  @trolls = trolls_after(@trolls, fjord, @walks.values(), now)
  @walks.retain((_, phrase) => now < phrase.end() + grazing_steps)
  @next_step += 1
  if now % steps_between_departures == 0 {
    @relent(fjord)
    prove every _, phrase in @walks { has_way_ahead(phrase, fjord, step) and phrase.start() < step }
    @send_goats_out(fjord, @prices(fjord), now)
  }
}

// Forgets the trolls of bridges that have gone, and sends home any goat that can't finish its walk.
pub fn Performance.fit_to(edit self, fjord: Fjord) {
  claim @next_step == old @next_step and identical(@variations, old @variations)
  claim identical(@streaks, old @streaks)
  claim every span: Span {
    @trolls.get(span) == if fjord.bridges.has(span) { (old @trolls).get(span) } else { none }
  }

  claim every voice, phrase in @walks { (old @walks).get(voice) == phrase }
  claim every voice, phrase in old @walks {
    @walks.has(voice) == has_way_ahead(phrase, fjord, @next_step)
  }

  claim @walks.values()
    == (old @walks).values().filter(phrase => has_way_ahead(phrase, fjord, @next_step))

  @trolls.retain((span, _) => fjord.bridges.has(span))
  now = @next_step
  @walks.retain((_, phrase) => can_finish(phrase, fjord, now))
}

fn can_finish(phrase: Phrase, fjord: Fjord, step: Int) -> Bool {
  claim result == has_way_ahead(phrase, fjord, step)

  fjord.goats.has(phrase.voice)
    and phrase.crossings.all(
      crossing => crossing.end() < step or fjord.bridges.has(crossing.span())
    )
}

fn trolls_after(trolls: Trolls, fjord: Fjord, walks: [Phrase], step: Int) -> Trolls {
  claim every span, _ in result { fjord.bridges.has(span) }
  claim every span, _ in fjord.bridges {
    follows_traffic(
      troll_at(trolls, span),
      troll_at(result, span),
      arrivals(walks, span, step),
      is_walked_on(walks, span, step),
      fjord.settings,
    )
  }

  var later: Trolls = Map()
  for span, _ in fjord.bridges {
    later[span] = troll_at(trolls, span).after(traffic_on(span, walks, step), fjord.settings)
  }

  later
}

fn traffic_on(span: Span, walks: [Phrase], step: Int) -> Traffic {
  claim result.crossings == arrivals(walks, span, step)
  claim result.is_in_use == is_walked_on(walks, span, step)

  var traffic = Traffic {}
  for phrase in walks {
    for crossing in phrase.crossings {
      if crossing.span() != span { continue }
      if crossing.end() == step { traffic.crossings += 1 }
      if crossing.is_under_way(step) { traffic.is_in_use = true }
    }
  }

  traffic
}

spec fn is_on_theme(span: Span, fjord: Fjord, goat: Goat) -> Bool {
  opaque

  starting_prices(fjord) returns _ and any theme: List<Island> {
    is_best_route(starting_prices(fjord), theme, goat.home, goat.pasture) and crosses(theme, span)
  }
}

// The goat is due, and is at home with a pasture elsewhere.
spec fn Performance.awaits_theme(self, voice: Voice, goat: Goat) -> Bool {
  is_due(@streaks, voice) and not @walks.has(voice) and goat.home != goat.pasture
}

// This bridge's troll has to relent for this voice's goat.
spec fn Performance.is_owed(self, fjord: Fjord, voice: Voice, span: Span) -> Bool {
  fjord.goats.get(voice) is some(goat)
    and @awaits_theme(voice, goat)
    and is_on_theme(span, fjord, goat)
}

// The trolls relent on the theme of every goat that's due and about to leave. A troll that's
// forgotten is back at its starting toll.
fn Performance.relent(edit self, fjord: Fjord) {
  claim @next_step == old @next_step
  claim identical(@walks, old @walks) and identical(@streaks, old @streaks)
  claim every span: Span {
    relents = any voice: Voice { @is_owed(fjord, voice, span) }
    @trolls.get(span) == if relents { none } else { (old @trolls).get(span) }
  }

  claim every voice, goat in fjord.goats {
    if @awaits_theme(voice, goat) { offers_theme(@prices(fjord), fjord, goat) }
  }

  for voice, goat in fjord.goats {
    invariant every span: Span {
      relents = any done: Voice { not _rest.has(done) and @is_owed(fjord, done, span) }
      @trolls.get(span) == if relents { none } else { (old @trolls).get(span) }
    }

    if @walks.has(voice) or goat.home == goat.pasture { continue }
    if streak_of(@streaks, voice) < longest_streak { continue }
    theme = theme_of(fjord, goat) else continue
    prove every span: Span { @is_owed(fjord, voice, span) == crosses(theme, span) }
    @trolls.retain((span, _) => not crosses(theme, span))
  }
}

spec fn gets_what_it_was_owed(
  before: Performance,
  walk: Phrase?,
  fjord: Fjord,
  voice: Voice,
  step: Int,
) -> Bool {
  opaque

  if is_due(before.streaks, voice) and not before.walks.has(voice) {
    every span: Span {
      before.is_owed(fjord, voice, span) == sets_out_over(walk, span, step)
    }
  }
}

// The bridges of the goat's theme are at their starting tolls, and no other is below its own.
spec fn offers_theme(prices: Prices, fjord: Fjord, goat: Goat) -> Bool {
  opaque

  (every span: Span { prices.has(span) == fjord.bridges.has(span) })
    and every span, bridge in fjord.bridges {
      prices.get(span) is some(toll)
        and toll >= bridge.starting_toll
        and if is_on_theme(span, fjord, goat) { toll == bridge.starting_toll }
    }
}

proof fn an_offered_theme_is_taken(prices: Prices, fjord: Fjord, goat: Goat) {
  claim if offers_theme(prices, fjord, goat) {
    best_route(prices, goat.home, goat.pasture) == theme_of(fjord, goat)
  }

  if offers_theme(prices, fjord, goat) {
    starting = starting_prices(fjord)
    if theme_of(fjord, goat) is some(theme) {
      best_route_stays_best(prices, starting, theme, goat.home, goat.pasture)
    }

    if best_route(prices, goat.home, goat.pasture) is some(stops) {
      // Tolls make no difference to where a goat can get, so one with a route has a theme.
      no_route_is_cheaper(prices, starting, stops, goat.home, goat.pasture)
      if theme_of(fjord, goat) is some(theme) {
        only_one_route_is_best(prices, theme, stops, goat.home, goat.pasture)
      }
    }
  }
}

proof fn a_stranded_goat_has_no_theme(prices: Prices, fjord: Fjord, goat: Goat) {
  claim if offers_theme(prices, fjord, goat) and is_cut_off(prices, goat.home, goat.pasture) {
    every span: Span { not is_on_theme(span, fjord, goat) }
  }

  if offers_theme(prices, fjord, goat)
      and is_cut_off(prices, goat.home, goat.pasture)
      and starting_prices(fjord) returns _ {
    starting = starting_prices(fjord)
    prove every theme: List<Island> {
      not is_best_route(starting, theme, goat.home, goat.pasture)
    } by {
      no_route_is_cheaper(prices, starting, theme, goat.home, goat.pasture)
    }
  }
}

fn Performance.send_goats_out(edit self, fjord: Fjord, prices: Prices, step: Count) {
  proved require step < @next_step
  proved require every voice, goat in fjord.goats {
    if @awaits_theme(voice, goat) { offers_theme(prices, fjord, goat) }
  }

  claim @next_step == old @next_step and identical(@trolls, old @trolls)
  claim every voice, phrase in old @walks { @walks.get(voice) == phrase }
  claim every voice, phrase in @walks {
    (old @walks).get(voice) == phrase
      or (is_fair_departure(phrase, fjord, prices, step) and has_way_ahead(phrase, fjord, step))
  }

  claim every voice, goat in fjord.goats { @walks.has(voice) or has_no_walk(prices, goat) }
  claim every voice, goat in fjord.goats {
    if is_cut_off(prices, goat.home, goat.pasture) { @walks.has(voice) == (old @walks).has(voice) }
  }

  claim every voice: Voice {
    new_walk = if (old @walks).has(voice) { none } else { @walks.get(voice) }
    streak_of(@streaks, voice) == streak_after(streak_of(old @streaks, voice), new_walk, step)
  }

  // A goat that's due sets out over just the bridges that it was owed.
  claim every voice: Voice {
    gets_what_it_was_owed(old self, @walks.get(voice), fjord, voice, step)
  }

  for voice, goat in fjord.goats {
    invariant every other: Voice {
      if _rest.has(other) { @walks.get(other) == (old @walks).get(other) }
    }

    invariant every done: Voice {
      _rest.has(done) or gets_what_it_was_owed(old self, @walks.get(done), fjord, done, step)
    }

    if @walks.has(voice) or goat.home == goat.pasture { continue }
    proof a_stranded_goat_has_no_theme(prices, fjord, goat)
    stops = best_route(prices, goat.home, goat.pasture) else continue
    theme = theme_of(fjord, goat)
    proof an_offered_theme_is_taken(prices, fjord, goat)
    prove if is_due(old @streaks, voice) { theme == stops }
    variation = if theme == stops { 0 } else { number_of(edit @variations, voice, stops) }
    phrase = compose(fjord, prices, voice, goat, stops, step, variation)
    prove is_fair_departure(phrase, fjord, prices, step)
    prove gets_what_it_was_owed(old self, phrase, fjord, voice, step)
    @walks[voice] = phrase
    @streaks[voice] = if variation == 0 { 0 } else { streak_of(@streaks, voice) + 1 }
  }
}

// A goat's theme is the route that it takes while every toll is at its starting price.
fn theme_of(fjord: Fjord, goat: Goat) -> List<Island>? {
  claim every stops: List<Island> {
    (result == stops) == is_best_route(starting_prices(fjord), stops, goat.home, goat.pasture)
  }

  claim if result is none { is_cut_off(starting_prices(fjord), goat.home, goat.pasture) }
  claim every span: Span {
    is_on_theme(span, fjord, goat) == (result is some(stops) and crosses(stops, span))
  }

  prices = starting_prices(fjord)
  theme = try best_route(prices, goat.home, goat.pasture)
  prove every stops: List<Island> {
    if is_best_route(prices, stops, goat.home, goat.pasture) { theme == stops }
  } by {
    only_one_route_is_best(prices, theme, stops, goat.home, goat.pasture)
  }

  theme
}

// The route that a goat at home looks set to take. One that's due will take its theme, whatever
// the signs say until it leaves.
pub fn Performance.planned_route(self, fjord: Fjord, voice: Voice, goat: Goat) -> List<Island>? {
  spec prices = if is_due(@streaks, voice) { starting_prices(fjord) } else { @prices(fjord) }
  claim if result is some(stops) {
    is_best_route(prices, stops, goat.home, goat.pasture)
  } else {
    is_cut_off(prices, goat.home, goat.pasture)
  }

  if streak_of(@streaks, voice) >= longest_streak { return theme_of(fjord, goat) }
  best_route(@prices(fjord), goat.home, goat.pasture)
}

fn number_of(edit variations: Variations, voice: Voice, stops: List<Island>) -> Count {
  claim result > 0 and variations.get(voice)?.get(result - 1) == stops

  edit known = variations.get_or_insert(voice, [])
  if known.find(stops) is some(position) { return position + 1 }
  known.push(stops)
  known.size
}

// The phrases that began in the latest step.
pub fn Performance.departures(self) -> List<Phrase> {
  claim every phrase: Phrase {
    has_just_left = @walks.get(phrase.voice) == phrase and phrase.start() == @next_step - 1
    result.count(it => it == phrase) == Int(has_just_left)
  }

  @walks.values().filter(phrase => phrase.start() == @next_step - 1)
}

// Whether playing on, with nothing changed, would send a goat out before this step.
pub fn Performance.sends_goat_out_before(self, fjord: Fjord, step: Int) -> Bool {
  var rehearsal = copy self
  for _ in @next_step..step {
    rehearsal.advance(fjord)
    if not rehearsal.departures().is_empty() { return true }
  }

  false
}
