// Plays a fjord one step at a time. `advance` is one step, and its claims are the rules of the
// music. Each part has its code first, and then its spec functions and lemmas.
//
// - traffic: what each troll sees on its bridge.
// - relenting: how the trolls bring a theme back.
// - leaving: how a goat at home sets out.
import ./count { Count }
import ./fjord { Fjord, Goat }
import ./islands { Island, Span }
import ./music {
  Voice, grazing_steps, is_first_or_third_beat, steps_between_departures, steps_per_beat,
}
import ./phrases { Phrase, compose, is_unbroken, plays_its_bridge }
import ./routes {
  Prices, are_no_lower, best_route, best_route_stays_best, crosses, is_best_route, is_cut_off,
  no_route_is_cheaper, only_one_route_is_best,
}
import ./tolls { Traffic, Trolls, follows_traffic, posted_prices, starting_prices, troll_at }

part performance/traffic, performance/relenting, performance/leaving

pub type Performance {
  pub readonly next_step: Count = 0,
  pub readonly trolls: Trolls = Map(),
  // The phrase of each goat that's away from home. Only these make a sound.
  pub readonly walks: Map<Voice, Phrase> = Map(),
  variations: Variations = Map(),
  streaks: Streaks = Map(),
}
  // The theme comes back, since no goat ever plays thirteen variations in a row.
  claim every voice: Voice { streak_of(@streaks, voice) < 13 }
  claim every voice, phrase in @walks { phrase.voice == voice }
  // Every walk began in a step that's been played, so none can be taken for a departure again.
  claim every _, phrase in @walks { phrase.start() < @next_step }

pub fn Performance.new() -> Performance {
  // Every goat is at home, and no troll has added anything.
  claim result.next_step == 0 and result.walks.is_empty() and result.trolls.is_empty()
  claim every voice: Voice { streak_of(result.streaks, voice) == 0 }

  Performance {}
}

pub fn Performance.prices(self, fjord: Fjord) -> Prices {
  // Every bridge is for hire, at no less than its starting toll, and nothing else is.
  claim every span: Span { result.has(span) == fjord.bridges.has(span) }
  claim every span, bridge in fjord.bridges {
    result.get(span) is some(toll) and toll >= bridge.starting_toll
  }

  claim every span, bridge in fjord.bridges {
    result.get(span) == bridge.starting_toll + troll_at(@trolls, span).markup
  }

  posted_prices(fjord, @trolls)
}

// The trolls post their prices first, so all the goats that leave in this step see the same ones.
pub fn Performance.advance(edit self, fjord: Fjord) {
  spec step = old @next_step
  claim @next_step == step + 1

  // A goat keeps to its route until the end, however the prices change.
  claim every voice, phrase in old @walks {
    if goes_on(phrase, fjord, step) { @walks.get(voice) == phrase }
  }

  // Any other goat that's out has just left, by the best route at the prices now posted.
  claim every voice, phrase in @walks {
    ((old @walks).get(voice) == phrase and goes_on(phrase, fjord, step))
      or (is_first_or_third_beat(step) and is_fair_departure(phrase, fjord, @prices(fjord), step))
  }

  // No goat walks on water, or plays on after it's been sent away.
  claim every _, phrase in @walks { has_way_ahead(phrase, fjord, step) }

  // A goat with no route stays at home, once any walk that it had begun is over.
  claim every voice, goat in fjord.goats {
    if is_cut_off(@prices(fjord), goat.home, goat.pasture) and @walks.get(voice) is some(phrase) {
      (old @walks).get(voice) == phrase and goes_on(phrase, fjord, step)
    }
  }

  // When it's time to leave, no goat stays at home if it has a way to go.
  claim every voice, goat in fjord.goats {
    if is_first_or_third_beat(step) { @walks.has(voice) or has_no_walk(@prices(fjord), goat) }
  }

  // The departures have each new phrase once, and nothing else.
  claim every phrase: Phrase {
    is_new = @walks.get(phrase.voice) == phrase and (old @walks).get(phrase.voice) != phrase
    @departures().count(it => it == phrase) == Int(is_new)
  }

  // Every phrase counts toward a streak, and nothing else does.
  claim every voice: Voice {
    streak_of(@streaks, voice)
      == streak_after(streak_of(old @streaks, voice), @walks.get(voice), step)
  }

  // Every troll answers to all the goats on its bridge, and to no others, unless it relents. Then
  // it's back at its starting toll.
  spec walking = (old @walks).values().filter(phrase => has_way_ahead(phrase, fjord, step))
  claim every span, _ in fjord.bridges {
    relents = any voice: Voice {
      is_due(old @streaks, voice) and sets_out_over(@walks.get(voice), span, step)
    }

    if relents {
      troll_at(@trolls, span).markup == 0
    } else {
      follows_traffic(
        troll_at(old @trolls, span),
        troll_at(@trolls, span),
        arrivals(walking, span, step),
        is_walked_on(walking, span, step),
        fjord.settings,
      )
    }
  }

  // No toll rises unless a goat has just crossed that very bridge.
  claim every span: Span {
    if troll_at(@trolls, span).markup > troll_at(old @trolls, span).markup {
      arrivals(walking, span, step) > 0
    }
  }

  claim every span, _ in @trolls { fjord.bridges.has(span) }

  now = @next_step
  @fit_to(fjord)
  prove @walks.values() == walking
  @trolls = trolls_after(@trolls, fjord, @walks.values(), now)
  @walks.retain((_, phrase) => now < phrase.end() + grazing_steps)
  @next_step += 1
  if now % steps_between_departures == 0 {
    @relent(fjord)
    prove every _, phrase in @walks { has_way_ahead(phrase, fjord, step) and phrase.start() < step }
    @send_goats_out(fjord, @prices(fjord), now)
  }
}

// Forgets the trolls of bridges that have gone, and sends home any goat that can't finish its walk.
pub fn Performance.fit_to(edit self, fjord: Fjord) {
  claim @next_step == old @next_step and identical(@variations, old @variations)
  claim identical(@streaks, old @streaks)
  claim every span: Span {
    @trolls.get(span) == if fjord.bridges.has(span) { (old @trolls).get(span) } else { none }
  }

  claim every voice, phrase in @walks { (old @walks).get(voice) == phrase }
  claim every voice, phrase in old @walks {
    @walks.has(voice) == has_way_ahead(phrase, fjord, @next_step)
  }

  claim @walks.values()
    == (old @walks).values().filter(phrase => has_way_ahead(phrase, fjord, @next_step))

  @trolls.retain((span, _) => fjord.bridges.has(span))
  now = @next_step
  @walks.retain((_, phrase) => can_finish(phrase, fjord, now))
}

fn can_finish(phrase: Phrase, fjord: Fjord, step: Int) -> Bool {
  claim result == has_way_ahead(phrase, fjord, step)

  fjord.goats.has(phrase.voice)
    and phrase.crossings.all(
      crossing => crossing.end() < step or fjord.bridges.has(crossing.span())
    )
}

// The phrases that began in the latest step.
pub fn Performance.departures(self) -> List<Phrase> {
  claim every phrase: Phrase {
    has_just_left = @walks.get(phrase.voice) == phrase and phrase.start() == @next_step - 1
    result.count(it => it == phrase) == Int(has_just_left)
  }

  @walks.values().filter(phrase => phrase.start() == @next_step - 1)
}

// Whether playing on, with nothing changed, would send a goat out before this step.
pub fn Performance.sends_goat_out_before(self, fjord: Fjord, step: Int) -> Bool {
  var rehearsal = copy self
  for _ in @next_step..step {
    rehearsal.advance(fjord)
    if not rehearsal.departures().is_empty() { return true }
  }

  false
}

// The rest is only for the claims.

// The goat is still in the fjord, and so is each bridge that it hadn't got across before this step.
spec fn has_way_ahead(phrase: Phrase, fjord: Fjord, step: Int) -> Bool {
  fjord.goats.has(phrase.voice) and every crossing in phrase.crossings {
    if crossing.start + crossing.steps >= step { fjord.bridges.has(crossing.span()) }
  }
}

// A walk lasts until the goat has grazed for a beat, unless the player takes its way away.
spec fn goes_on(phrase: Phrase, fjord: Fjord, step: Int) -> Bool {
  has_way_ahead(phrase, fjord, step)
    and step < phrase.last().start + phrase.last().steps + steps_per_beat
}
