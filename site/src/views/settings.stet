// The panels for the trolls' tempers and the music's scale and tempo.
import ../rules/fjord { Settings, least_greed, least_patience, most_greed, most_patience }
import ../rules/music { Scale, fastest_tempo, slowest_tempo }
import ../state/workshop { adjust }
import ./slider { Slider }

live current = workshop.fjord.settings

pub view TrollsPanel() {
  <section class="panel stack" aria-label="Trolls">
    <h2>"Trolls"</h2>
    <Slider
      label="Greed"
      amount={@current.greed}
      least={least_greed}
      most={most_greed}
      on.set={adjust(Settings { ..@current, greed: value })}
    >
      view reading(coins) { "{coins.with_noun("coin", "coins")} more after a crossing" }
    </Slider>
    <Slider
      label="Patience"
      amount={@current.patience}
      least={least_patience}
      most={most_patience}
      on.set={adjust(Settings { ..@current, patience: value })}
    >
      view reading(beats) { "cheaper every {beats} idle beats" }
    </Slider>
  </section>
}

pub view MusicPanel() {
  <section class="panel stack" aria-label="Music">
    <h2>"Music"</h2>
    <select
      aria-label="Scale"
      value={@current.scale}
      on.change={adjust(Settings { ..@current, scale: value })}
    >
      for scale in Scale.all { <option value={scale.name}>{scale.label}</option> }
    </select>
    <Slider
      label="Tempo"
      amount={@current.tempo}
      least={slowest_tempo}
      most={fastest_tempo}
      on.set={adjust(Settings { ..@current, tempo: value })}
    >
      view reading(beats) { "{beats} beats a minute" }
    </Slider>
  </section>
}
