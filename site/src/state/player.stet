// Plays the fjord in real time.
import ../rules/music { time_per_step }
import ../rules/performance { Performance }
import ./workshop

type Mode = paused | playing

var mode = Mode.paused
var concert = Performance()

pub live is_playing = @mode is :playing
pub live has_begun = @concert.next_step > 0
pub live prices = @concert.prices(workshop.fjord)
pub live step_time = time_per_step(workshop.fjord.settings.tempo)

// The latest step to be played, and the phrases of the goats that were out in it.
pub live step = @concert.next_step - 1
pub live walks = @concert.walks.values()

pub fn play_or_pause() {
  @mode = if @is_playing { :paused } else { :playing }
}

// Sends the goats home, and puts every toll back to its starting price.
pub fn rewind() { @concert = Performance() }

task follow_the_workshop {
  restart on workshop.fjord

  @concert.fit_to(workshop.fjord)
}

// A step that's later than this gives up on catching up, so a stall isn't followed by a rush.
const slack = 80ms

task keep_time {
  run while @mode is not :paused

  var due = Clock.monotonic()
  loop {
    if Clock.monotonic() > due + slack { due = Clock.monotonic() }
    @concert.advance(workshop.fjord)
    due += @step_time
    await sleep(due - Clock.monotonic())
  }
}
