// For crash_link.py and crash_link_losses.py. It opens a link after a crash, and sends back what the
// page then shows.

// The islands, the question if there is one, and the player's own fjords under Tunes.
async function look() {
  const asked = texts("dialog[open] h2");
  if (asked.length) return [all(".island").length, ...asked];
  await click("Tunes");
  const own = texts("[aria-label^='Your fjord'] small").map((blurb) => blurb.split(",")[0]);
  await click("Tunes");
  return [all(".island").length, ...own];
}

// This counts what the page has yet to finish in IndexedDB.
let pending = 0;
for (const [owner, method, endings] of [
  [IDBFactory, "open", ["success", "error"]],
  [IDBDatabase, "transaction", ["complete", "abort"]],
]) {
  const begin = owner.prototype[method];
  owner.prototype[method] = function (...args) {
    const job = begin.apply(this, args);
    pending++;
    for (const ending of endings) job.addEventListener(ending, () => pending--);
    return job;
  };
}

// Waits until it has no more to do there, however slow the machine is.
async function settle() {
  for (let quiet = 0; quiet < 10; quiet = pending ? 0 : quiet + 1) await pause(20);
}

let onDisk = {};

// A crash takes localStorage back to what was last on disk, and spares IndexedDB.
function crash() {
  localStorage.clear();
  Object.assign(localStorage, onDisk);
  history.replaceState(null, "", scene.link);
  return reload();
}

// A step is a button's label, a link, a number of seconds to wait, or one of the words below.
answerWith(async () => {
  const isAtLink = location.hash.startsWith("#fjord=");
  const progress = JSON.parse(sessionStorage.getItem("progress")) ?? {
    steps: isAtLink ? scene.after : scene.before,
    seen: [],
  };

  await until(() => all(".island").length);
  while (progress.steps.length) {
    const step = progress.steps.shift();
    if (typeof step === "number") {
      await pause(1000 * step);
    } else if (step.startsWith("#")) {
      location.hash = step;
    } else if (step === "settle") {
      await settle();
    } else if (step === "look") {
      progress.seen.push(await look());
    } else if (step === "reload") {
      sessionStorage.setItem("progress", JSON.stringify(progress));
      await reload();
    } else if (step === "write to disk") {
      onDisk = { ...localStorage };
    } else if (step === "crash") {
      await crash();
    } else if (step === "Replace it") {
      // If there's no question, the next look shows that.
      if (control(step)) press(step);
    } else {
      await click(step);
    }
  }

  return progress.seen;
});
