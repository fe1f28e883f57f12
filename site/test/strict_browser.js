// For strict_browser.py. It presses a scene's buttons in a browser that refuses to copy, and sends
// back what the page shows at each "look".
navigator.clipboard.writeText = () => Promise.reject(new DOMException("Refused", "NotAllowedError"));

function hasStorage() {
  try {
    return Boolean(localStorage);
  } catch {
    return false;
  }
}

const look = () => ({
  has_storage: hasStorage(),
  islands: all(".island").length,
  tolls: texts(".sign .toll").join(" "),
  dialog: texts("dialog[open] :is(h2, label)"),
  link: all("dialog[open] input")[0]?.value ?? null,
  messages: texts(".toast"),
  song: texts(".song .length, .song .beats"),
});

// A step is a button's label, a number of islands to wait for, or "look".
answerWith(async () => {
  const seen = [];
  for (const step of scene.steps) {
    if (typeof step === "number") {
      await until(() => all(".island").length === step);
    } else if (step === "look") {
      seen.push(look());
    } else {
      await click(step);
    }
  }

  return seen;
});
