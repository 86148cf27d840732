@import "stet/look";

@palette { color: #5fd39a; gray: neutral }

:root {
  --font-heading: "Iowan Old Style", "Palatino Linotype", Palatino, Georgia, "Liberation Serif", serif;
  --board: min(100dvh - 1rem, 100vw - 27rem, 62rem);
}

body { background: #111216; }

/* The board fills the window's height, with everything else in a column beside it. */
main {
  display: grid;
  grid-template: "board header" auto "board side" 1fr / var(--board) 23.5rem;
  justify-content: center;
  column-gap: 1rem;
  min-height: 100dvh;
  padding: 0.5rem 1.5rem 0.5rem 0;
}

main > header { grid-area: header; padding: 2rem 0 0.75rem; }
main > header p { margin-top: 0.35rem; color: var(--muted-foreground); }
h1 { font-size: 2.2rem; font-weight: 400; line-height: 1.1; letter-spacing: -0.01em; }
h1 em { color: #808080; }

#board { grid-area: board; position: sticky; top: 0.5rem; width: 100%; aspect-ratio: 1; }

@media (max-width: 52rem) and (orientation: portrait), (max-width: 42rem) {
  main { grid-template: "header" auto "board" auto "side" 1fr / minmax(0, 44rem); padding: 0 0 1rem; }
  main > header { padding: 1rem 1.25rem 0; }
  h1 { font-size: 1.7rem; }
  #board { position: static; }
}
