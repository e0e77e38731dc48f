@import "stet/look";

@palette { color: #14665f; gray: warm }

:root {
  --font-heading: "Iowan Old Style", "Palatino Linotype", Palatino, Georgia, "Liberation Serif", serif;
  --wall: #0f3836;
  --paper: #fffaf0;
  --ink: #33261c;
  --gold: #ffd04d;
}

body {
  min-height: 100dvh;
  background: radial-gradient(ellipse 60% 70% at 76% 50%, #1f615b, transparent) var(--wall);
}

.page {
  max-width: 78rem;
  margin: 0 auto;
  padding: 0 1.5rem 1.5rem;
  color: var(--paper);
  background: none;
}

.masthead { padding: 1.25rem 0; }
.masthead h1 { font-size: clamp(1.5rem, 3vw, 2.3rem); font-weight: 600; }
.masthead em { color: var(--gold); }
.masthead p { margin-top: 0.25rem; color: #b9d6cf; }

main {
  display: grid;
  grid-template-columns: minmax(0, 8fr) minmax(0, 5fr);
  gap: 1.5rem;
  align-items: start;
}

.worktop {
  display: grid;
  grid-template-columns: minmax(0, 1fr);
  gap: 0.75rem;
  padding: 1.1rem 1.25rem;
  border-radius: 1rem;
  color: var(--ink);
  background: var(--paper);
  box-shadow: 0 1rem 3rem #0005;
}

.worktop h2 { font-size: 1.45rem; }
.worktop h2 small { font-size: 1rem; font-weight: 400; }

#board { display: block; width: 100%; }
