@import "stet/look";

@palette { color: #f2c14e; gray: cool }

:root {
  --font-size: 15px;
  --font-heading: "Iowan Old Style", "Palatino Linotype", Palatino, Georgia, serif;
  --radius: 10px;
  /* The page is always dark, except on paper. */
  --background: light-dark(#fff, #0a1a24);
  --card: light-dark(#fff, #10252f);
  --popover: light-dark(#fff, #0d202b);
  --muted: light-dark(#f3f5f6, #19333f);
  --secondary: var(--muted);
  --accent: var(--muted);
  --border: #24414e;
  --primary: #f2c14e;
  --primary-foreground: #1c2326;
  --gold: #f7cd5a;
  --cream: #fbf4e4;
  --ink: #1c2326;
}

.voice-melody { --voice: #ff8272 }
.voice-bass { --voice: #6db8ff }
.voice-harmony { --voice: #d59cff }
.voice-bells { --voice: #6ef0c2 }

.panel {
  background: var(--card);
  border: 1px solid var(--border);
  border-radius: 14px;
  padding: 14px;
  outline: none;
  --gap: 10px;
}

/* Only a toast with a button can be taken away again, so report_no_wav in song_panel.stet gives its
   toast a blank one. */
.toast button:empty { display: none }

h1, h2 { font-family: var(--font-heading); color: var(--cream) }
.panel h2 { font-size: 1.1rem }

@media (prefers-reduced-motion: reduce) {
  svg * { animation: none !important; transition: none !important }
}
