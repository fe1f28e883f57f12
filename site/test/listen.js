// listen.py puts this before the page's own script. It presses the buttons that a scene asks for,
// and sends back all that reached the loudspeaker. The clock moves only from one timer to the next,
// so a busy machine records the same samples as an idle one.
{
  let now = 0;
  const timers = new Map();
  let lastTimer = 0;
  const realTimeout = setTimeout.bind(window);
  const settle = () => new Promise((done) => realTimeout(done, 5));

  performance.now = () => now;
  window.clearTimeout = (id) => timers.delete(id);
  window.setTimeout = (run, delay = 0) => {
    timers.set(++lastTimer, { run, due: now + Math.max(delay, 0) });
    return lastTimer;
  };

  async function passTimeUntil(end) {
    for (;;) {
      await settle();
      const [id, timer] = [...timers].sort((a, b) => a[1].due - b[1].due)[0] ?? [];
      if (!timer || timer.due > end) break;
      timers.delete(id);
      now = Math.max(now, timer.due);
      timer.run();
    }
    now = end;
  }

  async function record({ seconds, sample_rate, presses, stall }) {
    let tape;

    // As on a phone, the context's time stands still until the page resumes it.
    window.AudioContext = class extends OfflineAudioContext {
      #resumedAt;
      constructor() {
        super(2, seconds * sample_rate, sample_rate);
        tape = this;
      }
      get state() { return this.#resumedAt === undefined ? "suspended" : "running"; }
      get currentTime() { return (now - (this.#resumedAt ?? now)) / 1000; }
      async resume() { this.#resumedAt ??= now; }
    };

    while (!document.querySelector(".goat")) await passTimeUntil(0);
    for (const [at, label] of presses) {
      await passTimeUntil(at * 1000);
      [...document.querySelectorAll("button, .sign")]
        .find((it) => [it.textContent.trim(), it.ariaLabel, it.dataset.span].includes(label))
        .dispatchEvent(new PointerEvent("click", { bubbles: true }));
    }

    // No timer runs for this long after the last press, as when the page is busy.
    now += stall * 1000;
    await passTimeUntil(seconds * 1000);

    const sound = await tape.startRendering();
    return [0, 1].map((channel) => [...sound.getChannelData(channel)]);
  }

  localStorage.setItem("fjord", JSON.stringify(scene.fjord));
  record(scene)
    .then((channels) => ({ channels }), (error) => ({ error: error.stack }))
    .then((answer) => fetch("/answer", { method: "POST", body: JSON.stringify(answer) }));
}
