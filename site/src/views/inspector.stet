// The panel for the bridge or the island that's selected.
import icons { Icon }
import widgets/menus
import ../rules/fjord { Bridge, Goat, dearest_start }
import ../rules/islands { Island, Span, name_of }
import ../rules/music { Length, degree_count, pitch_name }
import ../state/player
import ../state/workshop
import ./bridge { hue_of }
import ./figures { NoteSymbol }
import ./slider { Slider }

pub view Inspector() {
  match workshop.selected {
    some(:bridge(span)) => <BridgePanel key={span.label()} span={span}/>
    some(:island(island)) => <IslandPanel key={island} island={island}/>
    none => {}
  }
}

view Panel(title: Str, children: view()) {
  <section id="inspector" class="inspector panel stack" aria-label="Selection" tabindex="-1">
    <header class="row">
      <h2>{title}</h2>
      <button class="ghost icon small end" aria-label="Close" on.click={workshop.select(none)}>
        <Icon name={icons.x}/>
      </button>
    </header>
    children()
  </section>
}

view BridgePanel(span: Span) {
  tuned = workshop.fjord.bridges.get(span) else return
  toll = player.prices.get(span) else return

  <Panel title="{span.label()} bridge">
    <div class="keys" role="group" aria-label="Note">
      for degree in 0..degree_count {
        pitch = workshop.fjord.settings.scale.pitch(degree)
        <button
          class="plain"
          style.--hue={hue_of(pitch)}
          aria-pressed={degree == tuned.degree}
          on.click={workshop.retune(span, Bridge { ..tuned, degree })}
        >
          {pitch_name(pitch)}
        </button>
      }
    </div>
    <div class="lengths segmented" role="group" aria-label="Duration">
      for length in Length.all {
        <button
          aria-label={length.label()}
          data-tip={length.label()}
          aria-pressed={length == tuned.length}
          on.click={workshop.retune(span, Bridge { ..tuned, length })}
        >
          <svg viewBox="-9 -11 22 22" aria-hidden="true"><NoteSymbol length={length}/></svg>
        </button>
      }
    </div>
    <Slider
      label="Starting toll"
      amount={tuned.starting_toll}
      least={1}
      most={dearest_start}
      on.set={workshop.retune(span, Bridge { ..tuned, starting_toll: value })}
    >
      view reading(coins) { {coins.with_noun("coin", "coins")} }
    </Slider>
    <div class="row">
      <span class="asking">"The troll asks {toll.with_noun("coin", "coins")}."</span>
      <button class="small end" aria-label="Remove bridge" on.click={workshop.remove_selected()}>
        "Remove"
      </button>
    </div>
  </Panel>
}

view IslandPanel(island: Island) {
  live unbridged = workshop.fjord.islands.keys()
    .sorted()
    .filter(other => other != island and not workshop.fjord.bridges.has(Span(island, other)))

  <Panel title="{name_of(island)} Island">
    for voice, goat in workshop.fjord.goats key voice {
      <div class="roles voice-{voice.name}">
        <button
          class="small"
          aria-pressed={goat.home == island}
          on.click={workshop.set_goat(voice, Goat { ..goat, home: island })}
        >
          <Icon name={icons.house}/> "{voice.goat}'s home"
        </button>
        <button
          class="small"
          aria-pressed={goat.pasture == island}
          on.click={workshop.set_goat(voice, Goat { ..goat, pasture: island })}
        >
          <Icon name={icons.flag_triangle_right}/> "{voice.goat}'s pasture"
        </button>
      </div>
    }
    <div class="row">
      <menus.Menu class="small" disabled={@unbridged.is_empty()}>
        view label() { "Bridge to…" }
        for other in @unbridged {
          <menus.MenuItem on.click={workshop.join(island, other)}>{name_of(other)}</menus.MenuItem>
        }
      </menus.Menu>
      <button class="small end" on.click={workshop.remove_selected()}>"Sink island"</button>
    </div>
  </Panel>
}
