// The panel where goats are added, directed and sent away.
import icons { Icon }
import ../rules/fjord { Goat }
import ../rules/islands { Island, name_of }
import ../rules/music { Voice }
import ../state/player
import ../state/workshop
import ./figures { GoatFigure }
import ./icon_button { IconButton }

pub view GoatsPanel() {
  live absent = Voice.all.filter(voice => not workshop.fjord.goats.has(voice))

  <section class="panel stack" aria-label="Goats" tabindex="-1">
    <h2>"Goats"</h2>
    if workshop.fjord.goats.is_empty() { <p class="muted">"It's quiet here without a goat."</p> }
    for voice, goat in workshop.fjord.goats key voice { <GoatCard voice={voice} goat={goat}/> }
    <div class="row">
      for voice in @absent {
        <button class="small add voice-{voice.name}" on.click={workshop.add_goat(voice)}>
          <Icon name={icons.plus}/> "Add {voice.name}"
        </button>
      }
    </div>
  </section>
}

fn status_of(voice: Voice, goat: Goat) -> Text {
  if player.goats_away.get(voice) is some(phrase) {
    "{phrase.title()}, for {phrase.fare().with_noun("coin", "coins")}"
  } else if goat.home == goat.pasture {
    "Lives at the pasture"
  } else if player.is_stranded(goat) {
    "Waiting for a route"
  } else {
    "Ready to leave"
  }
}

view GoatCard(voice: Voice, goat: Goat) {
  <div class="goat-card voice-{voice.name}" role="group" aria-label={voice.goat}>
    <svg viewBox="-22 -45 50 48" aria-hidden="true"><GoatFigure/></svg>
    <div class="who">
      <h3>"{voice.goat} " <small>{voice.name}</small></h3>
      <p>{status_of(voice, goat)}</p>
    </div>
    <IconButton
      label="{voice.goat} at half speed"
      aria-pressed={goat.plods}
      on.click={workshop.set_goat(voice, Goat { ..goat, plods: not goat.plods })}
    >
      <Icon name={icons.turtle}/>
    </IconButton>
    <IconButton
      label="Mute {voice.goat}"
      aria-pressed={goat.is_muted}
      on.click={workshop.set_goat(voice, Goat { ..goat, is_muted: not goat.is_muted })}
    >
      <Icon name={if goat.is_muted { icons.volume_x } else { icons.volume_2 }}/>
    </IconButton>
    <IconButton label="Send {voice.goat} away" on.click={workshop.remove_goat(voice)}>
      <Icon name={icons.x}/>
    </IconButton>
    <div class="journey">
      <Icon name={icons.house}/>
      <IslandChoice
        label="Home of {voice.goat}"
        island={goat.home}
        on.choose={workshop.set_goat(voice, Goat { ..goat, home: value })}
      />
      <Icon name={icons.flag_triangle_right}/>
      <IslandChoice
        label="Pasture of {voice.goat}"
        island={goat.pasture}
        on.choose={workshop.set_goat(voice, Goat { ..goat, pasture: value })}
      />
    </div>
  </div>
}

view IslandChoice(label: Str, island: Island, on.choose: Island) {
  <select aria-label={label} value={island} on.change={on.choose(value)}>
    for choice in workshop.fjord.islands.keys().sorted() {
      <option value="{choice}">{name_of(choice)}</option>
    }
  </select>
}
