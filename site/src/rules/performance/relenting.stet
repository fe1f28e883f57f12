// Brings a goat's theme back. Once the goat is due, the trolls on its theme relent as it leaves.
part of performance

// After this many variations in a row, a goat is due its theme.
const longest_streak = 12

// How many variations each voice has set out on since its last theme. A count outlasts its goat.
type Streaks = Map<Voice, Count>

fn streak_of(streaks: Streaks, voice: Voice) -> Count { streaks.get(voice) else 0 }

// The trolls relent on the theme of every goat that's due and about to leave. A troll that's
// forgotten is back at its starting toll.
fn Performance.relent(edit self, fjord: Fjord) {
  claim @next_step == old @next_step
  claim identical(@walks, old @walks) and identical(@streaks, old @streaks)
  claim every span: Span {
    relents = any voice: Voice { @is_owed(fjord, voice, span) }
    @trolls.get(span) == if relents { none } else { (old @trolls).get(span) }
  }

  claim every voice, goat in fjord.goats {
    if @awaits_theme(voice, goat) { offers_theme(@prices(fjord), fjord, goat) }
  }

  for voice, goat in fjord.goats {
    invariant every span: Span {
      relents = any done: Voice { not _rest.has(done) and @is_owed(fjord, done, span) }
      @trolls.get(span) == if relents { none } else { (old @trolls).get(span) }
    }

    if @walks.has(voice) or goat.home == goat.pasture { continue }
    if streak_of(@streaks, voice) < longest_streak { continue }
    theme = theme_of(fjord, goat) else continue
    prove every span: Span { @is_owed(fjord, voice, span) == crosses(theme, span) }
    @trolls.retain((span, _) => not crosses(theme, span))
  }
}

// A goat's theme is the route that it takes while every toll is at its starting price.
fn theme_of(fjord: Fjord, goat: Goat) -> List<Island>? {
  claim every stops: List<Island> {
    (result == stops) == is_best_route(starting_prices(fjord), stops, goat.home, goat.pasture)
  }

  claim if result is none { is_cut_off(starting_prices(fjord), goat.home, goat.pasture) }
  claim every span: Span {
    is_on_theme(span, fjord, goat) == (result is some(stops) and crosses(stops, span))
  }

  prices = starting_prices(fjord)
  theme = try best_route(prices, goat.home, goat.pasture)
  prove every stops: List<Island> {
    if is_best_route(prices, stops, goat.home, goat.pasture) { theme == stops }
  } by {
    only_one_route_is_best(prices, theme, stops, goat.home, goat.pasture)
  }

  theme
}

// The rest is only for the claims.

// A variation adds one to its voice's streak as it begins, and a theme ends the streak.
spec fn streak_after(streak: Int, walk: Phrase?, step: Int) -> Int {
  match walk {
    some(phrase) if phrase.start() == step => if phrase.variation == 0 { 0 } else { streak + 1 }
    else => streak
  }
}

// The goat's last twelve phrases have all been variations.
spec fn is_due(streaks: Streaks, voice: Voice) -> Bool { streak_of(streaks, voice) >= 12 }

// The bridge is on the goat's best route at the starting tolls.
spec fn is_on_theme(span: Span, fjord: Fjord, goat: Goat) -> Bool {
  opaque

  starting_prices(fjord) returns _ and any theme: List<Island> {
    is_best_route(starting_prices(fjord), theme, goat.home, goat.pasture) and crosses(theme, span)
  }
}

// The goat is due, and is at home with a pasture elsewhere.
spec fn Performance.awaits_theme(self, voice: Voice, goat: Goat) -> Bool {
  is_due(@streaks, voice) and not @walks.has(voice) and goat.home != goat.pasture
}

// This bridge's troll has to relent for this voice's goat.
spec fn Performance.is_owed(self, fjord: Fjord, voice: Voice, span: Span) -> Bool {
  fjord.goats.get(voice) is some(goat)
    and @awaits_theme(voice, goat)
    and is_on_theme(span, fjord, goat)
}

// If the goat was due and at home, it sets out over just the bridges whose trolls had to relent.
spec fn gets_what_it_was_owed(
  before: Performance,
  walk: Phrase?,
  fjord: Fjord,
  voice: Voice,
  step: Int,
) -> Bool {
  opaque

  if is_due(before.streaks, voice) and not before.walks.has(voice) {
    every span: Span {
      before.is_owed(fjord, voice, span) == sets_out_over(walk, span, step)
    }
  }
}

// The bridges of the goat's theme are at their starting tolls, and no other is below its own.
spec fn offers_theme(prices: Prices, fjord: Fjord, goat: Goat) -> Bool {
  opaque

  (every span: Span { prices.has(span) == fjord.bridges.has(span) })
    and every span, bridge in fjord.bridges {
      prices.get(span) is some(toll)
        and toll >= bridge.starting_toll
        and if is_on_theme(span, fjord, goat) { toll == bridge.starting_toll }
    }
}

proof fn an_offered_theme_is_taken(prices: Prices, fjord: Fjord, goat: Goat) {
  claim if offers_theme(prices, fjord, goat) {
    best_route(prices, goat.home, goat.pasture) == theme_of(fjord, goat)
  }

  if offers_theme(prices, fjord, goat) {
    starting = starting_prices(fjord)
    if theme_of(fjord, goat) is some(theme) {
      best_route_stays_best(prices, starting, theme, goat.home, goat.pasture)
    }

    if best_route(prices, goat.home, goat.pasture) is some(stops) {
      // Tolls make no difference to where a goat can get, so one with a route has a theme.
      no_route_is_cheaper(prices, starting, stops, goat.home, goat.pasture)
      if theme_of(fjord, goat) is some(theme) {
        only_one_route_is_best(prices, theme, stops, goat.home, goat.pasture)
      }
    }
  }
}

proof fn a_stranded_goat_has_no_theme(prices: Prices, fjord: Fjord, goat: Goat) {
  claim if offers_theme(prices, fjord, goat) and is_cut_off(prices, goat.home, goat.pasture) {
    every span: Span { not is_on_theme(span, fjord, goat) }
  }

  if offers_theme(prices, fjord, goat)
      and is_cut_off(prices, goat.home, goat.pasture)
      and starting_prices(fjord) returns _ {
    starting = starting_prices(fjord)
    prove every theme: List<Island> {
      not is_best_route(starting, theme, goat.home, goat.pasture)
    } by {
      no_route_is_cheaper(prices, starting, theme, goat.home, goat.pasture)
    }
  }
}
