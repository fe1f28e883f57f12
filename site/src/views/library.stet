// The menu of ready-made tunes.
import icons { Icon }
import widgets/menus
import widgets/toasts
import ../rules/tunes { Tune }
import ../state/player
import ../state/workshop

fn open(tune: Tune) {
  if tune.fjord() != workshop.fjord {
    toasts.show("Opened “{tune.title}”. Undo brings back what you had.")
  }

  workshop.replace_with(tune.fjord())
  player.rewind()
}

pub view TunesMenu() {
  <menus.Menu class="ghost">
    view label() { <Icon name={icons.music}/> "Tunes" }
    for tune in Tune.all {
      <menus.MenuItem aria-label={tune.title} on.click={open(tune)}>
        <span class="tune">{tune.title} <small class="muted">{tune.blurb}</small></span>
      </menus.MenuItem>
    }
  </menus.Menu>
}
