// early_play.py puts this before the page's own script. It plays a phrase on each of two visits,
// as soon as there's a Play button. On the first visit, the clock is a day fast.
{
  const visit = Number(sessionStorage.visit ?? 1);
  const trueTime = Date.now;
  if (visit === 1) Date.now = () => trueTime() + 24 * 60 * 60 * 1000;
  localStorage.setItem("fjord", JSON.stringify(scene.fjords[visit - 1]));

  const fares = () =>
    [...document.querySelectorAll(".ledger tbody td:nth-child(5)")].map((cell) => cell.textContent);

  // The page objects to being left until its ledger is on disk.
  const isSaved = () => dispatchEvent(new Event("beforeunload", { cancelable: true }));

  new MutationObserver(async (_, observer) => {
    const play = document.querySelector("button.play");
    if (!play) return;
    observer.disconnect();

    const before = fares();
    play.click();
    play.click();
    while (fares().length < visit || !isSaved()) await new Promise((done) => setTimeout(done, 50));

    sessionStorage.visit = visit + 1;
    if (visit === 1) return location.reload();
    fetch("/answer", { method: "POST", body: JSON.stringify({ before, after: fares() }) });
  }).observe(document, { childList: true, subtree: true });
}
