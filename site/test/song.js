// song.py puts this before the page's own script. It arranges a song, and sends back its files.
(async () => {
  const pause = (ms) => new Promise((done) => setTimeout(done, ms));
  const until = async (find) => {
    while (!find()) await pause(20);
    return find();
  };

  const control = (label) =>
    [...document.querySelectorAll("button, select, input, [role=menuitem]")]
      .find((it) => [it.textContent.trim(), it.ariaLabel].includes(label));

  if (scene.song) localStorage.setItem("stet-account/:unsent/song", JSON.stringify(scene.song));

  const files = [];
  const addressOf = URL.createObjectURL;
  URL.createObjectURL = (blob) => {
    files.push(blob);
    return addressOf(blob);
  };

  const asBase64 = (file) =>
    new Promise((done) => {
      const reader = new FileReader();
      reader.onload = () => done(reader.result.split(",")[1]);
      reader.readAsDataURL(file);
    });

  // The times of the notes that reach the loudspeaker, in milliseconds.
  const onsets = new Set();
  const start = OscillatorNode.prototype.start;
  OscillatorNode.prototype.start = function (when) {
    const onset = Math.round(performance.now() + 1000 * (when - this.context.currentTime));
    if (this.context instanceof AudioContext) onsets.add(onset);
    start.call(this, when);
  };

  if (scene.is_offline) {
    await until(() => document.readyState === "complete");
    await fetch("/go-offline");
  }

  // A step is a button's label, or a field's and its choice, and waits until that's there. With a
  // choice of null, it only waits.
  for (const step of [...scene.steps, "Save MIDI"]) {
    const [label, choice] = [step].flat();
    const found = await until(() => control(label));
    if (choice === undefined) {
      found.click();
    } else if (choice !== null) {
      found.value = choice;
      found.dispatchEvent(new Event("change", { bubbles: true }));
    }
    await pause(20);
  }

  await until(() => files.length === 1);

  const errors = () => [...document.querySelectorAll(".toast[data-kind=error]")];

  // Each try asks for a WAV, and says whether the browser has the memory for it.
  const { AudioBuffer } = window;
  function outOfMemory() {
    throw new DOMException("Out of memory", "NotSupportedError");
  }

  onsets.clear();
  const tries = [];
  const began = performance.now();
  for (const hasMemory of scene.tries ?? [true]) {
    window.AudioBuffer = hasMemory ? AudioBuffer : outOfMemory;
    const earlier = errors();
    control("Save WAV").click();
    await pause(20);
    const stale = earlier.filter((it) => it.isConnected).length;
    await until(() => control("Save WAV"));
    tries.push({ stale, errors: errors().length, wavs: files.length - 1 });
  }

  const seconds = (performance.now() - began) / 1000;

  const answer = {
    seconds,
    tries,
    onsets: [...onsets],
    errors: errors().map((it) => it.textContent),
    files: await Promise.all(files.map(asBase64)),
  };

  fetch("/answer", { method: "POST", body: JSON.stringify(answer) });
})();
