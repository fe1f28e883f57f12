// How the trolls set their tolls.
import ./count { Count }
import ./fjord { Fjord, Settings }
import ./islands { Span }
import ./music { steps_per_beat }
import ./routes { Prices }

// A troll keeps only what it charges on top of the starting toll. That's never negative, so the
// toll can't be under its starting price, even if the player changes that price in mid-tune.
pub data Troll { markup: Count = 0, idle_steps: Count = 0 }

// What a troll sees in one step: how many goats finish crossing, and whether any is still on the
// way.
pub data Traffic { crossings: Count = 0, is_in_use: Bool = false }

// The rule for one step. Each crossing raises the toll by the troll's greed, and neglect lowers it.
pub spec fn follows_traffic(
  before: Troll,
  after: Troll,
  crossings: Int,
  is_in_use: Bool,
  settings: Settings,
) -> Bool {
  if crossings > 0 or is_in_use {
    after.markup == before.markup + crossings * settings.greed and after.idle_steps == 0
  } else if before.idle_steps + 1 < settings.patience * steps_per_beat {
    after.markup == before.markup and after.idle_steps == before.idle_steps + 1
  } else {
    // Three quarters of the markup is left, rounded down.
    after.markup == before.markup * 3 / 4 and after.idle_steps == 0
  }
}

// The troll as it is one step later.
pub fn Troll.after(self, traffic: Traffic, settings: Settings) -> Troll {
  claim follows_traffic(self, result, traffic.crossings, traffic.is_in_use, settings)

  if traffic != Traffic {} {
    return Troll { markup: @markup + traffic.crossings * settings.greed }
  }

  idle_steps = @idle_steps + 1
  if idle_steps < settings.patience * steps_per_beat {
    return Troll { markup: @markup, idle_steps }
  }

  Troll { markup: @markup - @markup.ceil_div(4) }
}

spec fn left_alone(troll: Troll, settings: Settings, steps: Int) -> Troll {
  decreases max(steps, 0)

  if steps <= 0 {
    troll
  } else {
    left_alone(troll.after(Traffic {}, settings), settings, steps - 1)
  }
}

// However dear a bridge has become, neglect brings it all the way back to its starting toll.
pub proof fn neglect_restores_the_starting_toll(troll: Troll, settings: Settings, steps: Int) {
  spec wait = settings.patience * steps_per_beat

  require steps >= troll.markup * wait - min(troll.idle_steps, wait - 1)

  claim left_alone(troll, settings, steps).markup == 0

  decreases max(steps, 0)

  if steps > 0 {
    neglect_restores_the_starting_toll(troll.after(Traffic {}, settings), settings, steps - 1)
  }
}

pub type Trolls = Map<Span, Troll>

// The troll of a new bridge has yet to add anything.
pub fn troll_at(trolls: Trolls, span: Span) -> Troll {
  claim if trolls.has(span) {
    trolls.get(span) == result
  } else {
    result.markup == 0 and result.idle_steps == 0
  }

  trolls.get(span) else Troll {}
}

pub fn posted_prices(fjord: Fjord, trolls: Trolls) -> Prices {
  claim every span: Span { result.has(span) == fjord.bridges.has(span) }
  claim every span, bridge in fjord.bridges {
    result.get(span) == bridge.starting_toll + troll_at(trolls, span).markup
  }

  // No toll is ever below its starting price.
  claim every span, bridge in fjord.bridges {
    result.get(span) is some(toll) and toll >= bridge.starting_toll
  }

  var prices: Prices = Map()
  for span, bridge in fjord.bridges {
    prices[span] = bridge.starting_toll + troll_at(trolls, span).markup
  }

  prices
}

pub fn starting_prices(fjord: Fjord) -> Prices {
  claim every span: Span { result.has(span) == fjord.bridges.has(span) }
  claim every span, bridge in fjord.bridges { result.get(span) == bridge.starting_toll }

  posted_prices(fjord, Map())
}
