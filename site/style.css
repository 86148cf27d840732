@import "stet/look";

/* Each part of the page has one section, with its plain rules first. Two queries recur in them:

   - A narrow window is 52rem wide or less. The column beside the board is squeezed.
   - An upright one is narrow and taller than wide, or has no room for that column at all, so
     everything goes under the board. It gets the narrow rules too, and then its own.

   CSS can't give a query a name, so if you change one, change it in every section. */

/* This is the pillar's green, and becomes --primary. */
@palette { color: #5fd39a; gray: neutral }

:root {
  --font-heading: "Iowan Old Style", "Palatino Linotype", Palatino, Georgia, "Liberation Serif", serif;
  --paper: #e8e4dd;
  --ink: #141519;
  --amber: #e8a627;
  --deep-red: #a3261e;
}

/* ---- The page ---- */

/* The board fills the window's height, with everything else in a column beside it. */
main {
  --board: min(100dvh - 1rem, 100vw - 27rem, 62rem);
  display: grid;
  grid-template: "board header" auto "board side" 1fr / var(--board) minmax(23.5rem, 27rem);
  justify-content: center;
  column-gap: 1rem;
  min-height: 100dvh;
  padding: 0.5rem 1.5rem 0.5rem 0;
}

@media (max-width: 52rem) {
  main {
    --board: min(100dvh - 1rem, 55vw);
    grid-template-columns: var(--board) minmax(0, 27rem);
    column-gap: 0.5rem;
    padding-right: 0.75rem;
  }
}

@media (max-width: 52rem) and (orientation: portrait), (max-width: 480px) {
  main {
    /* The board leaves room for the title and the news. */
    --board: min(100%, max(100svh - 14rem, 50svh));
    grid-template: "header" auto "board" auto "side" 1fr / minmax(0, 44rem);
    padding: 0 0 1rem;
  }
}

/* ---- The title ---- */

main > header { grid-area: header; padding: 0.25rem 0 0.1rem; }
main > header p { margin-top: 0.15rem; color: var(--muted-foreground); }
h1 { margin: 0; font-size: 2.2rem; font-weight: 400; line-height: 1.1; letter-spacing: -0.01em; }
h1 em { color: #808080; }

/* A touch screen's controls are taller, so on a phone or a tablet that's held sideways, the title
   gives up some room to the list. */
@media (pointer: coarse) and (orientation: landscape) and (max-height: 54rem) {
  h1 { font-size: 1.7rem; }
  main > header p { display: none; }
}

@media (max-width: 52rem) {
  h1 { font-size: 1.7rem; }
}

@media (max-width: 52rem) and (orientation: portrait), (max-width: 480px) {
  main > header { padding: 1rem 1.25rem 0; }
}

/* ---- The board ---- */

.stage { grid-area: board; position: sticky; top: 0.5rem; align-self: start; container-type: inline-size; }
#board { display: block; width: 100%; aspect-ratio: 1; touch-action: none; }
#board.can-grab { cursor: grab; }
#board.dragging { cursor: grabbing; }

@media (max-width: 52rem) and (orientation: portrait), (max-width: 480px) {
  .stage { position: relative; top: 0; justify-self: center; width: var(--board); }
}

/* ---- The banner ---- */

/* It lies between the board's edge and the squares, so it's in view whenever the board is, and
   covers nothing else on the page. That band is the margin and the rim, which are 1.6 of the
   canvas's 10.2 tiles, or 15.7%. The frame round the squares takes 0.4% of that. */
.ending {
  /* This is measured from the opposite edge, so the band begins at 100% - 15.7% + 0.4%, or 84.7%.
     The banner starts there on a small board. On a larger one it needs only the outer 4.5rem, but
     it always has at least the outer 12%, which is an offset of 88%. */
  --offset: clamp(84.7%, 100% - 4.5rem, 88%);
  --padding: clamp(1px, 5cqw - 1rem, 0.6rem);
  position: absolute;
  inset: auto 0 var(--offset);
  display: flex;
  align-items: center;
  gap: min(2.5cqw, 1rem);
  width: fit-content;
  max-width: 92%;
  margin-inline: auto;
  padding: var(--padding);
  padding-left: min(3cqw, 1.2rem);
  border: 1px solid var(--primary);
  border-radius: 0.8rem;
  background: var(--background);
  animation: arrive 0.4s;
}
.ending.below { inset: var(--offset) 0 auto; }
.ending strong { font: min(4.2cqw, 1.5rem) / 1.15 var(--font-heading); text-wrap: balance; }
.ending button { flex: none; }

@keyframes arrive { from { opacity: 0; } }

/* ---- The column, and the order of its parts ---- */

/* Beside the board, they're in the order of the markup, in app.stet and modes.stet. */
aside { grid-area: side; display: flex; flex-direction: column; gap: 0.55rem; }
[role="tabpanel"] { display: flex; flex-direction: column; gap: 0.5rem; margin: 0; padding: 0; }

@media (max-width: 52rem) and (orientation: portrait), (max-width: 480px) {
  /* It's a screen high, so the page can't get shorter and scroll back while the board is showing. */
  aside { min-height: 100lvh; gap: 0.3rem; padding: 0 1.25rem; }

  /* These two only group other parts, which can then be ordered with the rest. */
  [role="tabpanel"], .report { display: contents; }

  /* This is the whole order under the board. The board has to stay in view while the buttons are
     used, so whatever is long comes after them. */
  .news            { order: 1; }
  .scores          { order: 2; }
  .strip           { order: 3; }
  aside .choices   { order: 4; } /* Only in the puzzles */
  .steps           { order: 5; } /* The row with Back, only in a game */
  .commands        { order: 6; } /* The row with Undo */
  [role="tablist"] { order: 7; }
  .reasons         { order: 8; } /* Why they fell */
  #turns           { order: 9; }
  .inspector       { order: 10; }
  aside .row       { order: 11; } /* The switches */
}

/* ---- The cards ---- */

/* A piece beside text, on a card or in the panel. */
.token { width: 1.15rem; height: 1.15rem; flex: none; }

.scores { display: grid; grid-template-columns: 1fr 1fr; gap: 0.6rem; container-type: inline-size; }
.score {
  display: grid;
  grid-template-columns: auto 1fr;
  /* The last line keeps its room once play is over, so that Undo stays put. */
  grid-template-rows: auto auto minmax(0.95rem, auto);
  align-items: center;
  column-gap: 0.6rem;
  padding: 0.55rem 0.7rem;
  border: 1px solid var(--border);
  border-radius: 0.6rem;
  line-height: 1.3;
  transition: background-color 0.3s, color 0.3s;
}
.score .token { grid-row: span 3; width: 1.9rem; height: 1.9rem; }
.score small { color: inherit; opacity: 0.8; }
.score .pillar { font-size: 0.72rem; color: var(--primary); opacity: 1; }
.score.to-move .pillar { color: #0d6b41; }
.score .pillar.resting { color: inherit; opacity: 0.65; }

/* The two cards are a contrast illusion of their own. */
.score.to-move { background: var(--paper); color: var(--ink); }

@media (max-width: 52rem) {
  .score { column-gap: 0.4rem; padding-inline: 0.5rem; }
  .score .token { width: 1.5rem; height: 1.5rem; }
}

/* A card's lines don't wrap, even in the narrowest column. */
@container (max-width: 20rem) {
  .score small { font-size: 0.72rem; }
  .score .token { grid-row: span 2; }
  .score .pillar { grid-column: span 2; }
}

@media (max-width: 52rem) and (orientation: portrait), (max-width: 480px) {
  .score { padding-block: 0.25rem; }
}

/* ---- The news, and why they fell ---- */

/* It keeps room for an ambush's lines, so that what's below stays put. */
.report { min-height: 7.6rem; }
.news h2 { margin: 0; font: 1.45rem / 1.3 var(--font-heading); }
.news p { margin: 0; }
.reasons {
  display: grid;
  grid-template-columns: repeat(auto-fill, minmax(10.5rem, 1fr));
  column-gap: 0.5rem;
  /* Half a line shows that there are more to scroll to. */
  max-height: 4.8rem;
  overflow-y: auto;
  margin: 0;
  padding: 0;
  list-style: none;
  color: var(--muted-foreground);
  font-size: 0.78rem;
  line-height: 1.05rem;
}
.reasons li { margin: 0; }

@media (max-width: 52rem) {
  .news { line-height: 1.25; }
  .news h2 { font-size: 1.3rem; }
}

@media (max-width: 52rem) and (orientation: portrait), (max-width: 480px) {
  /* The news keeps room for four lines, so that the buttons stay put. */
  .news { min-height: 6.7rem; }
  .reasons { max-height: none; }
}

/* ---- The list of turns ---- */

/* The list takes whatever height is left, and its entries never make the page any taller. */
[role="tabpanel"]:has(#turns) { flex: 1; }
#turns {
  flex: 1 0 3rem;
  contain: size;
  overflow-y: auto;
  margin: 0;
  padding: 0;
  border: 1px solid var(--border);
  border-radius: 0.6rem;
  list-style: none;
}
#turns:empty::before { content: "The game's turns will be listed here."; display: block; padding: 0.5rem 0.8rem; color: var(--muted-foreground); }
#turns li { margin: 0; }
#turns button {
  display: flex;
  align-items: baseline;
  gap: 0.5rem;
  width: 100%;
  padding: 0.15rem 0.6rem 0.15rem 0.3rem;
  border-radius: 0;
  outline-offset: -2px;
  font-size: 0.8rem;
  line-height: 1.1rem;
  text-align: start;
}
#turns button:hover { background: var(--border); }
#turns button[aria-current="true"] { background: var(--paper); color: var(--ink); }
#turns .count { flex: 0 0 1.5rem; text-align: end; opacity: 0.7; }
#turns .deed { flex: 1; }
#turns .verdict { flex: none; padding-inline: 0.45rem; border-radius: 1rem; font-size: 0.72rem; font-weight: 600; }
#turns .missed { background: var(--amber); color: var(--ink); }
#turns .allowed { background: var(--deep-red); color: white; }

@media (max-width: 52rem) {
  #turns { flex-basis: 6rem; }
}

@media (max-width: 52rem) and (orientation: portrait), (max-width: 480px) {
  #turns { flex-basis: 10rem; }
  #turns button { padding-block: 0.45rem; }
}

/* ---- The buttons and switches ---- */

.steps { display: flex; flex-wrap: wrap; gap: 0.3rem; }
.steps button { padding-inline: 0.8rem; font-size: 0.875rem; }
.steps .primary { margin-inline-start: auto; }

.strip { min-height: 2.6rem; touch-action: none; user-select: none; -webkit-user-select: none; }
.strip kbd { background: var(--paper); color: var(--ink); font-size: inherit; font-weight: 600; margin: 0 0.15rem; padding: 0.15rem 0.4rem; opacity: 1; }

.commands { display: flex; flex-wrap: wrap; gap: 0.4rem; }
.commands button { flex: auto; padding-inline: 0.5rem; }

/* The puzzles, and the opponents and floors in the setup dialog. */
.choices { display: grid; grid-auto-flow: column; grid-auto-columns: minmax(0, 1fr); gap: 0.4rem; }
.choices button { flex-direction: column; height: auto; padding: 0.4rem 0.3rem; font-size: 0.8rem; }
.choices button[aria-pressed="true"] { box-shadow: 0 0 0 2px var(--primary); color: var(--primary-text); }
.choices svg { width: 100%; height: auto; border-radius: 0.2rem; }

aside .row { --gap: 1.5rem; }

@media (max-width: 52rem) {
  .steps button { padding-inline: 0.5rem; }
  .commands button { padding-inline: 0.3rem; font-size: 0.875rem; }
}

/* ---- The panel of strengths ---- */

/* Its height is fixed, so that the buttons below it stay put as its content changes. */
.inspector {
  height: 12rem;
  overflow-y: auto;
  padding: 0.8rem;
  border: 1px solid var(--border);
  border-radius: 0.6rem;
}
.inspector h3 { font: 600 0.85rem var(--font-sans); color: var(--muted-foreground); }
.inspector ul { margin: 0; padding: 0; list-style: none; color: var(--muted-foreground); }
.inspector li { margin: 0; }
.inspector b { color: var(--foreground); }

.primer { display: grid; gap: 0.3rem; align-content: space-evenly; min-height: 100%; }

.lens { display: grid; grid-template-columns: 9rem 1fr; align-items: center; gap: 1rem; height: 100%; }
.lens .ring { display: grid; grid-template: repeat(3, 3rem) / repeat(3, 3rem); outline: 2px solid var(--amber); }
.lens .ring > div { display: grid; place-items: center; font-weight: 600; }
.lens .token { width: 2rem; height: 2rem; }
.lens .total { margin: 0; font: 2.8rem / 1.2 var(--font-heading); }

.inspector .effects { display: grid; grid-template-columns: repeat(auto-fill, minmax(6.5rem, 1fr)); gap: 1px 0.25rem; margin-top: 0.3rem; }
.effects li { display: flex; align-items: center; gap: 0.25rem; font-size: 0.75rem; line-height: 1; white-space: nowrap; }
.effects .falls { border-radius: 1rem; background: var(--deep-red); color: white; }

@media (max-width: 52rem) {
  .inspector { height: 13.5rem; }
}

/* ---- The rules' dialog ---- */

dialog.help { width: min(38rem, 100vw - 2rem); }
.help dl.shortcuts { display: grid; grid-template-columns: 1fr 1fr; column-gap: 1.5rem; }
.help h2 { outline: none; }
