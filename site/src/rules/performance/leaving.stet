// Sends out each goat that's at home, by the best route at the prices that are posted.
part of performance

// The routes other than its theme that each goat has taken, in the order that it found them.
type Variations = Map<Voice, List<List<Island>>>

fn Performance.send_goats_out(edit self, fjord: Fjord, prices: Prices, step: Count) {
  proved require step < @next_step
  proved require every voice, goat in fjord.goats {
    if @awaits_theme(voice, goat) { offers_theme(prices, fjord, goat) }
  }

  claim @next_step == old @next_step and identical(@trolls, old @trolls)
  claim every voice, phrase in old @walks { @walks.get(voice) == phrase }
  claim every voice, phrase in @walks {
    (old @walks).get(voice) == phrase
      or (is_fair_departure(phrase, fjord, prices, step) and has_way_ahead(phrase, fjord, step))
  }

  claim every voice, goat in fjord.goats { @walks.has(voice) or has_no_walk(prices, goat) }
  claim every voice, goat in fjord.goats {
    if is_cut_off(prices, goat.home, goat.pasture) { @walks.has(voice) == (old @walks).has(voice) }
  }

  claim every voice: Voice {
    new_walk = if (old @walks).has(voice) { none } else { @walks.get(voice) }
    streak_of(@streaks, voice) == streak_after(streak_of(old @streaks, voice), new_walk, step)
  }

  // A goat that's due sets out over just the bridges that it was owed.
  claim every voice: Voice {
    gets_what_it_was_owed(old self, @walks.get(voice), fjord, voice, step)
  }

  for voice, goat in fjord.goats {
    invariant every other: Voice {
      if _rest.has(other) { @walks.get(other) == (old @walks).get(other) }
    }

    invariant every done: Voice {
      _rest.has(done) or gets_what_it_was_owed(old self, @walks.get(done), fjord, done, step)
    }

    if @walks.has(voice) or goat.home == goat.pasture { continue }
    proof a_stranded_goat_has_no_theme(prices, fjord, goat)
    stops = best_route(prices, goat.home, goat.pasture) else continue
    theme = theme_of(fjord, goat)
    proof an_offered_theme_is_taken(prices, fjord, goat)
    prove if is_due(old @streaks, voice) { theme == stops }
    variation = if theme == stops { 0 } else { number_of(edit @variations, voice, stops) }
    phrase = compose(fjord, prices, voice, goat, stops, step, variation)
    prove is_fair_departure(phrase, fjord, prices, step)
    prove gets_what_it_was_owed(old self, phrase, fjord, voice, step)
    @walks[voice] = phrase
    @streaks[voice] = if variation == 0 { 0 } else { streak_of(@streaks, voice) + 1 }
  }
}

fn number_of(edit variations: Variations, voice: Voice, stops: List<Island>) -> Count {
  claim result > 0 and variations.get(voice)?.get(result - 1) == stops

  edit known = variations.get_or_insert(voice, [])
  if known.find(stops) is some(position) { return position + 1 }
  known.push(stops)
  known.size
}

// The route that a goat at home looks set to take. One that's due will take its theme, whatever
// the signs say until it leaves.
pub fn Performance.planned_route(self, fjord: Fjord, voice: Voice, goat: Goat) -> List<Island>? {
  spec prices = if is_due(@streaks, voice) { starting_prices(fjord) } else { @prices(fjord) }
  claim if result is some(stops) {
    is_best_route(prices, stops, goat.home, goat.pasture)
  } else {
    is_cut_off(prices, goat.home, goat.pasture)
  }

  if streak_of(@streaks, voice) >= longest_streak { return theme_of(fjord, goat) }
  best_route(@prices(fjord), goat.home, goat.pasture)
}

// The rest is only for the claims.

// The goat leaves in this step by the best route at these prices, and sings the bridges on it.
// Its phrase is called the theme just if that route is also the best at the starting tolls.
spec fn is_fair_departure(phrase: Phrase, fjord: Fjord, prices: Prices, step: Int) -> Bool {
  fjord.goats.get(phrase.voice) is some(goat)
    and phrase.start() == step
    and is_best_route(prices, phrase.stops(), goat.home, goat.pasture)
    and (phrase.variation == 0)
      == is_best_route(starting_prices(fjord), phrase.stops(), goat.home, goat.pasture)
    and is_unbroken(phrase.crossings)
    and every crossing in phrase.crossings {
      plays_its_bridge(crossing, fjord, prices, phrase.voice, goat)
    }
}

spec fn has_no_walk(prices: Prices, goat: Goat) -> Bool {
  goat.home == goat.pasture or is_cut_off(prices, goat.home, goat.pasture)
}

spec fn sets_out_over(walk: Phrase?, span: Span, step: Int) -> Bool {
  walk is some(phrase) and phrase.start() == step and phrase.goes_over(span)
}
