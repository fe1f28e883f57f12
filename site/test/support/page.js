// What the scripts share. built_page.py puts `scene`, this file and then a test's own script before
// the page's.

// This keeps to the real clock, even if a script gives the page another.
const realTimeout = setTimeout.bind(window);
const pause = (ms) => new Promise((done) => realTimeout(done, ms));

// Waits for `find` to give something, and returns that.
async function until(find) {
  while (!find()) await pause(20);
  return find();
}

// The same, but it looks as soon as the page has changed, and so misses nothing that's shown.
function untilDrawn(find) {
  return new Promise((done) => {
    new MutationObserver((_, observer) => {
      const found = find();
      if (!found) return;
      observer.disconnect();
      done(found);
    }).observe(document, { childList: true, characterData: true, subtree: true });
  });
}

const all = (selector) => [...document.querySelectorAll(selector)];
const texts = (selector) => all(selector).map((it) => it.textContent);

// A control is known by its text or its label, and a bridge's sign by its ends: "Alder–Birch".
const control = (label) =>
  all("button, select, input, [role=menuitem], .sign")
    .find((it) => [it.textContent.trim(), it.ariaLabel, it.dataset.span].includes(label));

// Presses a control that's already there. A sign is SVG, and so has no `click` method.
function press(label) {
  control(label).dispatchEvent(new PointerEvent("click", { bubbles: true, cancelable: true }));
}

// Waits for a control, presses it, and gives the page a moment to follow.
async function click(label) {
  await until(() => control(label));
  press(label);
  await pause(50);
}

// Has the page open with this fjord, by saving it where the page's first version did. The page reads
// that slot only while it has saved no fjord of its own, as in a new profile.
function saveAsFirstVersion(fjord) {
  localStorage.setItem("fjord", JSON.stringify(fjord));
}

// This never returns, since the script starts again from its top.
function reload() {
  location.reload();
  return new Promise(() => {});
}

// Runs a test's steps, and sends Python what they return, or what they throw.
function answerWith(steps) {
  steps()
    .then((value) => ({ value }), (error) => ({ error: String(error?.stack ?? error) }))
    .then((answer) => fetch("/answer", { method: "POST", body: JSON.stringify(answer) }));
}
