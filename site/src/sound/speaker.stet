// All of the page's sound goes through this port, so that a test can listen in.
import ../rules/music { Pitch, Voice }

pub port Speaker {
  // Gets ready to play, which can take a moment. Call it after a click or a key press.
  switch_on()

  // Plays a note that begins after `delay`.
  play(voice: Voice, pitch: Pitch, length: Duration, delay: Duration)

  // Cuts short every note of these voices that's sounding or about to.
  hush(voices: [Voice])
}
