// crash_link.py puts this before the page's own script. It opens a link after a crash, and sends
// back what the page then shows.
(async () => {
  const pause = (ms) => new Promise((done) => setTimeout(done, ms));
  const control = (label) =>
    [...document.querySelectorAll("button, [role=menuitem]")]
      .find((it) => [it.textContent.trim(), it.ariaLabel].includes(label));

  const texts = (selector) => [...document.querySelectorAll(selector)].map((it) => it.textContent);

  async function click(label) {
    while (!control(label)) await pause(20);
    control(label).click();
    await pause(50);
  }

  // The islands, the question if there is one, and the player's own fjords under Tunes.
  async function look() {
    const asked = texts("dialog[open] h2");
    if (asked.length) return [texts(".island").length, ...asked];
    await click("Tunes");
    const own = texts("[aria-label^='Your fjord'] small").map((blurb) => blurb.split(",")[0]);
    await click("Tunes");
    return [texts(".island").length, ...own];
  }

  // A step is a button's label, a number of seconds to wait, "look" or "reload".
  const isAtLink = location.hash.startsWith("#fjord=");
  const progress = JSON.parse(sessionStorage.getItem("progress")) ?? {
    steps: isAtLink ? scene.after : scene.before,
    seen: [],
  };

  while (!document.querySelector(".island")) await pause(20);
  while (progress.steps.length) {
    const step = progress.steps.shift();
    if (typeof step === "number") {
      await pause(1000 * step);
    } else if (step === "look") {
      progress.seen.push(await look());
    } else if (step === "reload") {
      sessionStorage.setItem("progress", JSON.stringify(progress));
      return location.reload();
    } else if (step === "Replace it") {
      // If there's no question, the next look shows that.
      control(step)?.click();
    } else {
      await click(step);
    }
  }

  fetch("/answer", { method: "POST", body: JSON.stringify(progress.seen) });
})();
