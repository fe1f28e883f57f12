// crash.py puts this before the page's own script. It counts the islands and the song's passages,
// and adds one of each.
(async () => {
  // The page takes a moment to put a change on disk, and to bring it back after a crash.
  const aMoment = () => new Promise((done) => setTimeout(done, 2000));

  while (!document.querySelector(".island")) await new Promise((done) => setTimeout(done, 50));
  await aMoment();
  const found = [".island", ".passage"].map((kind) => document.querySelectorAll(kind).length);
  for (const _ of ["Play", "Pause"]) document.querySelector("button.play").click();
  const pick = () => document.querySelector("[aria-label='Pick phrase 1 for the song']");
  while (!pick()) await new Promise((done) => setTimeout(done, 50));
  for (const _ of ["first", "second"]) pick().click();
  document.querySelector("[aria-label='Add an island']").click();
  await aMoment();
  fetch("/answer", { method: "POST", body: JSON.stringify(found) });
})();
