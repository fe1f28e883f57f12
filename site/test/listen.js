// For listen.py. It presses the buttons that a scene asks for, and sends back all that reached the
// loudspeaker. The page's clock moves only from one timer to the next, so a busy machine records the
// same samples as an idle one.
let now = 0;
const timers = new Map();
let lastTimer = 0;

performance.now = () => now;
window.clearTimeout = (id) => timers.delete(id);
window.setTimeout = (run, delay = 0) => {
  timers.set(++lastTimer, { run, due: now + Math.max(delay, 0) });
  return lastTimer;
};

async function passTimeUntil(end) {
  for (;;) {
    await pause(5);
    const [id, timer] = [...timers].sort((a, b) => a[1].due - b[1].due)[0] ?? [];
    if (!timer || timer.due > end) break;
    timers.delete(id);
    now = Math.max(now, timer.due);
    timer.run();
  }
  now = end;
}

let tape;

// As on a phone, the context's time stands still until the page resumes it.
window.AudioContext = class extends OfflineAudioContext {
  #resumedAt;
  constructor() {
    super(2, scene.seconds * scene.sample_rate, scene.sample_rate);
    tape = this;
  }
  get state() { return this.#resumedAt === undefined ? "suspended" : "running"; }
  get currentTime() { return (now - (this.#resumedAt ?? now)) / 1000; }
  async resume() { this.#resumedAt ??= now; }
};

saveAsFirstVersion(scene.fjord);

answerWith(async () => {
  while (!all(".goat").length) await passTimeUntil(0);
  for (const [at, label] of scene.presses) {
    await passTimeUntil(at * 1000);
    press(label);
  }

  // No timer runs for this long after the last press, as when the page is busy.
  now += scene.stall * 1000;
  await passTimeUntil(scene.seconds * 1000);

  const sound = await tape.startRendering();
  return [0, 1].map((channel) => [...sound.getChannelData(channel)]);
});
