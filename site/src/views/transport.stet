// The buttons that start and stop the music.
import icons { Icon }
import ../state/player

pub view Transport() {
  <div class="row">
    <button class="primary play" on.click={player.play_or_pause()}>
      if player.is_playing {
        <Icon name={icons.pause}/> "Pause"
      } else {
        <Icon name={icons.play}/> "Play"
      }
    </button>
    <button
      data-tip="Send the goats home, and reset the tolls"
      disabled={not player.has_begun}
      on.click={player.rewind()}
    >
      <Icon name={icons.skip_back}/> "Rewind"
    </button>
  </div>
}
