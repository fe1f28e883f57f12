// For early_play.py. It plays a phrase on each of two visits, as soon as there's a Play button. On
// the first visit, the clock is a day fast.
const visit = Number(sessionStorage.visit ?? 1);
const trueTime = Date.now;
if (visit === 1) Date.now = () => trueTime() + 24 * 60 * 60 * 1000;
saveAsFirstVersion(scene.fjords[visit - 1]);

const fares = () => texts(".ledger tbody td:nth-child(5)");

// The page objects to being left until its ledger is on disk.
const isSaved = () => dispatchEvent(new Event("beforeunload", { cancelable: true }));

answerWith(async () => {
  const play = await untilDrawn(() => control("Play"));
  const before = fares();
  for (const _ of ["Play", "Pause"]) play.click();
  await until(() => fares().length >= visit && isSaved());

  sessionStorage.visit = visit + 1;
  if (visit === 1) await reload();
  return { before, after: fares() };
});
