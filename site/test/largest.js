// largest.py puts this before the page's own script. It plays the fjord, and lists what each goat's
// card says until they've all set out on enough phrases.
{
  localStorage.setItem("fjord", JSON.stringify(scene.fjord));
  const parts = scene.fjord.goats.map(() => []);
  let isPlaying = false;

  new MutationObserver((_, observer) => {
    const play = document.querySelector("button.play");
    if (!play) return;
    if (!isPlaying) play.click();
    isPlaying = true;

    document.querySelectorAll(".goat-card p").forEach(({ textContent: status }, goat) => {
      if (status.includes("coin") && status !== parts[goat].at(-1)) parts[goat].push(status);
    });

    if (parts.some((part) => part.length < scene.phrases)) return;
    observer.disconnect();
    fetch("/answer", { method: "POST", body: JSON.stringify(parts) });
  }).observe(document, { childList: true, characterData: true, subtree: true });
}
