// crash_link.py puts this before the page's own script. It opens a link after a crash, and sends
// back what the page then shows.
(async () => {
  const pause = (ms) => new Promise((done) => setTimeout(done, ms));
  const control = (label) =>
    [...document.querySelectorAll("button, [role=menuitem]")]
      .find((it) => [it.textContent.trim(), it.ariaLabel].includes(label));

  const texts = (selector) => [...document.querySelectorAll(selector)].map((it) => it.textContent);

  async function click(label) {
    while (!control(label)) await pause(20);
    control(label).click();
    await pause(50);
  }

  // The islands, the question if there is one, and the player's own fjords under Tunes.
  async function look() {
    const asked = texts("dialog[open] h2");
    if (asked.length) return [texts(".island").length, ...asked];
    await click("Tunes");
    const own = texts("[aria-label^='Your fjord'] small").map((blurb) => blurb.split(",")[0]);
    await click("Tunes");
    return [texts(".island").length, ...own];
  }

  // Waits until the page has no more to do in IndexedDB, however slow the machine is.
  let pending = 0;
  for (const [owner, method, endings] of [
    [IDBFactory, "open", ["success", "error"]],
    [IDBDatabase, "transaction", ["complete", "abort"]],
  ]) {
    const begin = owner.prototype[method];
    owner.prototype[method] = function (...args) {
      const job = begin.apply(this, args);
      pending++;
      for (const ending of endings) job.addEventListener(ending, () => pending--);
      return job;
    };
  }

  async function settle() {
    for (let quiet = 0; quiet < 10; quiet = pending ? 0 : quiet + 1) await pause(20);
  }

  // A crash takes localStorage back to what was last on disk, and spares IndexedDB.
  function crash() {
    localStorage.clear();
    Object.assign(localStorage, onDisk);
    history.replaceState(null, "", scene.link);
    location.reload();
  }

  let onDisk = {};

  // A step is a button's label, a link, a number of seconds to wait, or one of the words below.
  const isAtLink = location.hash.startsWith("#fjord=");
  const progress = JSON.parse(sessionStorage.getItem("progress")) ?? {
    steps: isAtLink ? scene.after : scene.before,
    seen: [],
  };

  while (!document.querySelector(".island")) await pause(20);
  while (progress.steps.length) {
    const step = progress.steps.shift();
    if (typeof step === "number") {
      await pause(1000 * step);
    } else if (step.startsWith("#")) {
      location.hash = step;
    } else if (step === "settle") {
      await settle();
    } else if (step === "look") {
      progress.seen.push(await look());
    } else if (step === "reload") {
      sessionStorage.setItem("progress", JSON.stringify(progress));
      return location.reload();
    } else if (step === "write to disk") {
      onDisk = { ...localStorage };
    } else if (step === "crash") {
      return crash();
    } else if (step === "Replace it") {
      // If there's no question, the next look shows that.
      control(step)?.click();
    } else {
      await click(step);
    }
  }

  fetch("/answer", { method: "POST", body: JSON.stringify(progress.seen) });
})();
