// For largest.py. It plays the fjord, and lists what each goat's card says until they've all set out
// on enough phrases.
saveAsFirstVersion(scene.fjord);

answerWith(async () => {
  const parts = scene.fjord.goats.map(() => []);
  await untilDrawn(() => control("Play"));
  const hasEnough = untilDrawn(() => {
    texts(".goat-card p").forEach((status, goat) => {
      if (status.includes("coin") && status !== parts[goat].at(-1)) parts[goat].push(status);
    });

    return parts.every((part) => part.length >= scene.phrases);
  });

  press("Play");
  await hasEnough;
  return parts;
});
