// Plays the fjord in real time.
import ../rules/music { time_per_step }
import ../rules/performance { Performance }
import ../sound/speaker { Speaker }
import ./workshop

type Mode = paused | playing

var mode = Mode.paused
var concert = Performance()

pub live is_playing = @mode is :playing
pub live has_begun = @concert.next_step > 0
pub live prices = @concert.prices(workshop.fjord)
pub live step_time = time_per_step(workshop.fjord.settings.tempo)

// The latest step to be played, and the phrases of the goats that were out in it.
pub live step = @concert.next_step - 1
pub live walks = @concert.walks.values()

pub fn play_or_pause() {
  Speaker.hush()
  @mode = if @is_playing { :paused } else { :playing }
}

// Sends the goats home, and puts every toll back to its starting price.
pub fn rewind() {
  Speaker.hush()
  @concert = Performance()
}

task follow_the_workshop {
  restart on workshop.fjord

  @concert.fit_to(workshop.fjord)
}

// Notes sound this long after their step is due, so they keep time even if a timer is a little
// late. After a longer stall the beat starts afresh, and doesn't rush to catch up.
const slack = 80ms

task keep_time {
  run while @mode is not :paused

  Speaker.switch_on()
  var due = Clock.monotonic()
  loop {
    if Clock.monotonic() > due + slack { due = Clock.monotonic() }
    @concert.advance(workshop.fjord)
    sound_the_step(max(due + slack - Clock.monotonic(), 0s))
    due += @step_time
    await sleep(due - Clock.monotonic())
  }
}

fn sound_the_step(delay: Duration) {
  for phrase in @walks {
    if workshop.fjord.goats.get(phrase.voice)?.is_muted == true { continue }
    if phrase.crossing_at(@step) is some(crossing) and crossing.start == @step {
      Speaker.play(phrase.voice, crossing.pitch, @step_time * crossing.steps, delay)
    }
  }
}
