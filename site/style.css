@import "stet/look";

@palette { color: #b93425; gray: warm }

:root {
  --font-heading: "Iowan Old Style", "Palatino Linotype", Palatino, "Liberation Serif", serif;
  --font-size: 0.95rem;
  --ink: #22303c;
  --linen: #eee2c8;
  --paper: #fffaee;
  --seam: #d8c8a4;
  --thread: #b93425;
  --gold: #eab63e;
  --short: #8aa5c4;
  --through: #1d7a5f;
  --long: #dba35c;
}

body {
  min-height: 100dvh;
  background:
    repeating-linear-gradient(0deg, #7a5c2008 0 1px, transparent 1px 4px),
    repeating-linear-gradient(90deg, #7a5c2008 0 1px, transparent 1px 4px),
    var(--linen);
  color: var(--ink);
}

h1, h2, h3 { font-family: var(--font-heading); font-weight: 700 }
h2 { font-size: clamp(1.1rem, 2.6vw, 1.5rem) }
h1, h2, h3, p { margin: 0 }
ul, ol { margin: 0; padding: 0; list-style: none }
li { margin: 0 }

button.big { min-width: 11rem; min-height: 2.6rem; font-weight: 700 }

.coin {
  display: inline-grid;
  place-items: center;
  width: 2.2em;
  height: 2.2em;
  border-radius: 50%;
  background: radial-gradient(circle at 35% 30%, #fbe08d, var(--gold));
  box-shadow: inset 0 0 0 2px #c58f1f, 0 1px 1px #0003;
  color: #4a3205;
  font: 700 0.9rem/1 var(--font-sans);
}

.panel {
  padding: 0.8rem 1rem;
  border: 1px solid var(--seam);
  border-radius: 14px;
  background: var(--paper);
  box-shadow: 0 2px 6px #5a421a1c;
}

@media (max-width: 760px) {
  html { scroll-padding-top: 17rem }
  .panel { padding: 0.6rem }
}

@media (prefers-reduced-motion: reduce) {
  *, ::before, ::after { animation: none !important; transition: none !important }
}
