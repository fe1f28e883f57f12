// Opens other fjords, from the menu of ready-made tunes or from a link, and shares this one.
import browser
import codec
import icons { Icon }
import json
import router
import widgets/dialog
import widgets/menus
import widgets/toasts
import ../rules/fjord { Fjord }
import ../rules/tunes { Tune, is_ready_made }
import ../state/player
import ../state/safekeeping
import ../state/workshop

// This asks first if the fjord that would go is the player's own work.
action open(other: Fjord, title: Text) {
  restart if running

  if workshop.fjord == other { return player.rewind() }
  if not is_ready_made(workshop.fjord) {
    detail = "Yours stays under Tunes until you leave this page. To keep it for good, use Share and save the link."
    if not await dialog.confirm(
      "Replace your fjord with {title}?",
      detail: detail,
      accept: "Replace it",
    ) {
      return
    }
  }

  workshop.replace_with(other)
}

pub view TunesMenu() {
  <menus.Menu class="ghost">
    view label() { <Icon name={icons.music}/> "Tunes" }
    for tune in Tune.all {
      <Choice title={tune.title} blurb={tune.blurb} map={tune.fjord()}/>
    }
    for i, own in safekeeping.set_aside key i {
      islands = own.islands.size.with_noun("island", "islands")
      bridges = own.bridges.size.with_noun("bridge", "bridges")
      <Choice
        title="Your fjord {i + 1}"
        blurb="{islands} and {bridges}, kept until you leave"
        map={own}
      />
    }
  </menus.Menu>
}

view Choice(title: Str, blurb: Str, map: Fjord) {
  <menus.MenuItem aria-label={title} on.click={open(map, "“{title}”")}>
    <span class="tune">{title} <small class="muted">{blurb}</small></span>
  </menus.MenuItem>
}

// A link has the whole fjord in its fragment, so it needs no server.
const link_prefix = "fjord="

task open_links {
  run while safekeeping.is_recovered
  restart on router.url

  fragment = router.fragment()
  encoded = fragment.strip_prefix(link_prefix) else return
  if codec.from_base64(encoded)?.utf8() is some(text)
      and json.try_decode<Fjord>(text) is some(shared) {
    open(shared, "the one in this link")
  } else {
    toasts.show("That link is damaged, so its fjord can't be opened.", kind: :warning)
  }

  // Otherwise a reload would open the link again, over any changes.
  router.replace("#")
}

pub view ShareButton() {
  // If the browser won't copy the link, it's shown for the player to copy.
  var uncopied: Text? = none

  fn share() {
    page_address = window.location.href
    link = "{page_address.cut('#').0}#{link_prefix}{codec.base64(json.encode(workshop.fjord))}"
    if await Clipboard.write(link) {
      toasts.show("Copied a link to this fjord.", kind: :success)
    } else {
      @uncopied = link
    }
  }

  <button class="ghost" on.click={await share()}><Icon name={icons.link}/> "Share"</button>
  if @uncopied is some(link) {
    <dialog.Dialog aria-label="Share" on.close={@uncopied = none}>
      <form on.submit={@uncopied = none}>
        <label>"Copy this link" <input readonly value={link}/></label>
        <footer><button>"Done"</button></footer>
      </form>
    </dialog.Dialog>
  }
}
