// crash.py puts this before the page's own script. It counts the islands, and adds one.
(async () => {
  // The page takes a moment to put a change on disk, and to bring it back after a crash.
  const aMoment = () => new Promise((done) => setTimeout(done, 2000));

  while (!document.querySelector(".island")) await new Promise((done) => setTimeout(done, 50));
  await aMoment();
  const found = document.querySelectorAll(".island").length;
  document.querySelector("[aria-label='Add an island']").click();
  await aMoment();
  fetch("/answer", { method: "POST", body: JSON.stringify(found) });
})();
