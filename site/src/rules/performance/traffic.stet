// Each troll sees the goats on its own bridge, and sets its toll by them.
part of performance

fn trolls_after(trolls: Trolls, fjord: Fjord, walks: [Phrase], step: Int) -> Trolls {
  claim every span, _ in result { fjord.bridges.has(span) }
  claim every span, _ in fjord.bridges {
    follows_traffic(
      troll_at(trolls, span),
      troll_at(result, span),
      arrivals(walks, span, step),
      is_walked_on(walks, span, step),
      fjord.settings,
    )
  }

  var later: Trolls = Map()
  for span, _ in fjord.bridges {
    later[span] = troll_at(trolls, span).after(traffic_on(span, walks, step), fjord.settings)
  }

  later
}

fn traffic_on(span: Span, walks: [Phrase], step: Int) -> Traffic {
  claim result.crossings == arrivals(walks, span, step)
  claim result.is_in_use == is_walked_on(walks, span, step)

  var traffic = Traffic {}
  for phrase in walks {
    for crossing in phrase.crossings {
      if crossing.span() != span { continue }
      if crossing.end() == step { traffic.crossings += 1 }
      if crossing.is_under_way(step) { traffic.is_in_use = true }
    }
  }

  traffic
}

// The rest is only for the claims.

// How many goats reach the far end of a bridge in this step.
spec fn arrivals(walks: [Phrase], span: Span, step: Int) -> Int {
  walks.sum(
    phrase => phrase.crossings.count(it => it.span() == span and it.start + it.steps == step)
  )
}

spec fn is_walked_on(walks: [Phrase], span: Span, step: Int) -> Bool {
  any phrase in walks {
    any it in phrase.crossings { it.span() == span and it.start <= step < it.start + it.steps }
  }
}
