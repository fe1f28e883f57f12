// For crash.py. It counts the islands and the song's passages, and adds one of each.

// The page takes a moment to put a change on disk, and to bring it back after a crash.
const aMoment = 2000;

answerWith(async () => {
  await until(() => all(".island").length);
  await pause(aMoment);
  const found = [".island", ".passage"].map((kind) => all(kind).length);
  const pick = "Pick phrase 1 for the song";
  for (const label of ["Play", "Pause", pick, pick, "Add an island"]) await click(label);
  await pause(aMoment);
  return found;
});
