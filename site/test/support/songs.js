// For songs.py. It arranges a song, and sends back its files.
if (scene.song) localStorage.setItem("stet-account/:unsent/song", JSON.stringify(scene.song));

const files = [];
const addressOf = URL.createObjectURL;
URL.createObjectURL = (blob) => {
  files.push(blob);
  return addressOf(blob);
};

const asBase64 = (file) =>
  new Promise((done) => {
    const reader = new FileReader();
    reader.onload = () => done(reader.result.split(",")[1]);
    reader.readAsDataURL(file);
  });

// The times of the notes that reach the loudspeaker, in milliseconds.
const onsets = new Set();
const start = OscillatorNode.prototype.start;
OscillatorNode.prototype.start = function (when) {
  const onset = Math.round(performance.now() + 1000 * (when - this.context.currentTime));
  if (this.context instanceof AudioContext) onsets.add(onset);
  start.call(this, when);
};

// A step is a button's label, or a field's and its choice, and waits until that's there. With a
// choice of null, it only waits.
async function take(step) {
  if (typeof step === "string") return click(step);
  const [label, choice] = step;
  const field = await until(() => control(label));
  if (choice === null) return;
  field.value = choice;
  field.dispatchEvent(new Event("change", { bubbles: true }));
  await pause(20);
}

const errors = () => all(".toast[data-kind=error]");

const { AudioBuffer } = window;
function outOfMemory() {
  throw new DOMException("Out of memory", "NotSupportedError");
}

// Asks for a WAV, in a browser that may or may not have the memory for it.
async function tryForWav(hasMemory) {
  window.AudioBuffer = hasMemory ? AudioBuffer : outOfMemory;
  const earlier = errors();
  const button = control("Save WAV");
  press("Save WAV");
  await pause(20);
  const stale = earlier.filter((it) => it.isConnected).length;

  // Searching a long song's thousands of controls, again and again, could make it stumble.
  await until(() => button.textContent.trim() === "Save WAV");
  return { stale, errors: errors().length, wavs: files.length - 1 };
}

answerWith(async () => {
  if (scene.is_offline) {
    await until(() => document.readyState === "complete");
    await fetch("/go-offline");
  }

  for (const step of [...scene.steps, "Save MIDI"]) await take(step);
  await until(() => files.length === 1);

  onsets.clear();
  const tries = [];
  const began = performance.now();
  for (const hasMemory of scene.tries ?? [true]) tries.push(await tryForWav(hasMemory));

  return {
    seconds: (performance.now() - began) / 1000,
    tries,
    onsets: [...onsets],
    errors: errors().map((it) => it.textContent),
    files: await Promise.all(files.map(asBase64)),
  };
});
