@import "stet/look";

@palette { color: #5fd39a; gray: neutral }

:root {
  --font-heading: "Iowan Old Style", "Palatino Linotype", Palatino, Georgia, "Liberation Serif", serif;
  --board: min(100dvh - 1rem, 100vw - 27rem, 62rem);
}

/* The board fills the window's height, with everything else in a column beside it. */
main {
  display: grid;
  grid-template: "board header" auto "board side" 1fr / var(--board) minmax(23.5rem, 27rem);
  justify-content: center;
  column-gap: 1rem;
  min-height: 100dvh;
  padding: 0.5rem 1.5rem 0.5rem 0;
}

main > header { grid-area: header; padding: 0.25rem 0 0.1rem; }
main > header p { margin-top: 0.15rem; color: var(--muted-foreground); }
h1 { margin: 0; font-size: 2.2rem; font-weight: 400; line-height: 1.1; letter-spacing: -0.01em; }
h1 em { color: #808080; }

.stage { grid-area: board; position: sticky; top: 0.5rem; align-self: start; container-type: inline-size; }
#board { display: block; width: 100%; aspect-ratio: 1; touch-action: none; }
#board.can-grab { cursor: grab; }
#board.dragging { cursor: grabbing; }

aside { grid-area: side; display: flex; flex-direction: column; gap: 0.55rem; }

aside .row { --gap: 1.5rem; }

.token { width: 1.15rem; height: 1.15rem; flex: none; }

.scores { display: grid; grid-template-columns: 1fr 1fr; gap: 0.6rem; container-type: inline-size; }
.score {
  display: grid;
  grid-template-columns: auto 1fr;
  /* The last line keeps its room once play is over, so that Undo stays put. */
  grid-template-rows: auto auto minmax(0.95rem, auto);
  align-items: center;
  column-gap: 0.6rem;
  padding: 0.55rem 0.7rem;
  border: 1px solid var(--border);
  border-radius: 0.6rem;
  line-height: 1.3;
  transition: background-color 0.3s, color 0.3s;
}
.score .token { grid-row: span 3; width: 1.9rem; height: 1.9rem; }
.score small { color: inherit; opacity: 0.8; }
.score .pillar { font-size: 0.72rem; color: #5fd39a; opacity: 1; }
.score.to-move .pillar { color: #0d6b41; }
.score .pillar.resting { color: inherit; opacity: 0.65; }

/* The two cards are a contrast illusion of their own. */
.score.to-move { background: #e8e4dd; color: #141519; }

/* It keeps room for an ambush's lines, so that what's below stays put. */
.report { min-height: 7.6rem; }
.news h2 { margin: 0; font: 1.45rem / 1.3 var(--font-heading); }
.news p { margin: 0; }
.reasons {
  display: grid;
  grid-template-columns: repeat(auto-fill, minmax(10.5rem, 1fr));
  column-gap: 0.5rem;
  /* Half a line shows that there are more to scroll to. */
  max-height: 4.8rem;
  overflow-y: auto;
  margin: 0;
  padding: 0;
  list-style: none;
  color: var(--muted-foreground);
  font-size: 0.78rem;
  line-height: 1.05rem;
}
.reasons li { margin: 0; }

.commands { display: flex; flex-wrap: wrap; gap: 0.4rem; }
.commands button { flex: auto; padding-inline: 0.5rem; }

.choices { display: grid; grid-auto-flow: column; grid-auto-columns: minmax(0, 1fr); gap: 0.4rem; }
.choices button { flex-direction: column; height: auto; padding: 0.4rem 0.3rem; font-size: 0.8rem; }
.choices button[aria-pressed="true"] { box-shadow: 0 0 0 2px var(--primary); color: var(--primary-text); }
.choices svg { width: 100%; height: auto; border-radius: 0.2rem; }

/* Its height is fixed, so that the buttons below it stay put as its content changes. */
.inspector {
  height: 12rem;
  overflow-y: auto;
  padding: 0.8rem;
  border: 1px solid var(--border);
  border-radius: 0.6rem;
}
.inspector h3 { font: 600 0.85rem var(--font-sans); color: var(--muted-foreground); }
.inspector ul { margin: 0; padding: 0; list-style: none; color: var(--muted-foreground); }
.inspector li { margin: 0; }
.inspector b { color: var(--foreground); }

.primer { display: grid; gap: 0.3rem; align-content: space-evenly; min-height: 100%; }

.lens { display: grid; grid-template-columns: 9rem 1fr; align-items: center; gap: 1rem; height: 100%; }
.lens .ring { display: grid; grid-template: repeat(3, 3rem) / repeat(3, 3rem); outline: 2px solid #e8a627; }
.lens .ring > div { display: grid; place-items: center; font-weight: 600; }
.lens .token { width: 2rem; height: 2rem; }
.lens .total { margin: 0; font: 2.8rem / 1.2 var(--font-heading); }

.inspector .effects { display: grid; grid-template-columns: repeat(auto-fill, minmax(6.5rem, 1fr)); gap: 1px 0.25rem; margin-top: 0.3rem; }
.effects li { display: flex; align-items: center; gap: 0.25rem; font-size: 0.75rem; line-height: 1; white-space: nowrap; }
.effects .falls { border-radius: 1rem; background: #a3261e; color: white; }

.strip { min-height: 2.6rem; touch-action: none; user-select: none; -webkit-user-select: none; }
.strip kbd { background: #e8e4dd; color: #141519; font-size: inherit; font-weight: 600; margin: 0 0.15rem; padding: 0.15rem 0.4rem; opacity: 1; }

dialog.help { width: min(38rem, 100vw - 2rem); }
.help dl.shortcuts { display: grid; grid-template-columns: 1fr 1fr; column-gap: 1.5rem; }
.help h2 { outline: none; }

[role="tabpanel"] { display: flex; flex-direction: column; gap: 0.5rem; margin: 0; padding: 0; }

/* The list takes whatever height is left, and its entries never make the page any taller. */
[role="tabpanel"]:has(#turns) { flex: 1; }
#turns {
  flex: 1 0 3rem;
  contain: size;
  overflow-y: auto;
  margin: 0;
  padding: 0;
  border: 1px solid var(--border);
  border-radius: 0.6rem;
  list-style: none;
}
#turns:empty::before { content: "The game's turns will be listed here."; display: block; padding: 0.5rem 0.8rem; color: var(--muted-foreground); }
#turns li { margin: 0; }
#turns button {
  display: flex;
  align-items: baseline;
  gap: 0.5rem;
  width: 100%;
  padding: 0.15rem 0.6rem 0.15rem 0.3rem;
  border-radius: 0;
  outline-offset: -2px;
  font-size: 0.8rem;
  line-height: 1.1rem;
  text-align: start;
}
#turns button:hover { background: var(--border); }
#turns button[aria-current="true"] { background: #e8e4dd; color: #141519; }
#turns .count { flex: 0 0 1.5rem; text-align: end; opacity: 0.7; }
#turns .deed { flex: 1; }
#turns .verdict { flex: none; padding-inline: 0.45rem; border-radius: 1rem; font-size: 0.72rem; font-weight: 600; }
#turns .missed { background: #e8a627; color: #141519; }
#turns .allowed { background: #a3261e; color: white; }

.steps { display: flex; flex-wrap: wrap; gap: 0.3rem; }
.steps button { padding-inline: 0.8rem; font-size: 0.875rem; }
.steps .primary { margin-inline-start: auto; }

/* The squares begin 15.7% of the way in from the board's edge, and the banner is sized to fit in
   that band. So it's in view whenever the board is, and covers nothing else on the page. */
.ending {
  --offset: clamp(84.7%, 100% - 4.5rem, 88%);
  --padding: clamp(1px, 5cqw - 1rem, 0.6rem);
  position: absolute;
  inset: auto 0 var(--offset);
  display: flex;
  align-items: center;
  gap: min(2.5cqw, 1rem);
  width: fit-content;
  max-width: 92%;
  margin-inline: auto;
  padding: var(--padding);
  padding-left: min(3cqw, 1.2rem);
  border: 1px solid var(--primary);
  border-radius: 0.8rem;
  background: var(--background);
  animation: arrive 0.4s;
}
.ending.below { inset: var(--offset) 0 auto; }
.ending strong { font: min(4.2cqw, 1.5rem) / 1.15 var(--font-heading); text-wrap: balance; }
.ending button { flex: none; }

@keyframes arrive { from { opacity: 0; } }

/* A tablet's controls are taller, and the list needs the room. */
@media (pointer: coarse) and (orientation: landscape) and (max-height: 54rem) {
  h1 { font-size: 1.7rem; }
  main > header p { display: none; }
}

/* In a narrow window the board gets over half of the width, and the column beside it is squeezed. */
@media (max-width: 52rem) {
  :root { --board: min(100dvh - 1rem, 55vw); }
  main { grid-template-columns: var(--board) minmax(0, 27rem); column-gap: 0.5rem; padding-right: 0.75rem; }
  h1 { font-size: 1.7rem; }
  .score { column-gap: 0.4rem; padding-inline: 0.5rem; }
  .score .token { width: 1.5rem; height: 1.5rem; }
  .news { line-height: 1.25; }
  .news h2 { font-size: 1.3rem; }
  .inspector { height: 13.5rem; }
  .steps button { padding-inline: 0.5rem; }
  .commands button { padding-inline: 0.3rem; font-size: 0.875rem; }
  #turns { flex-basis: 6rem; }
}

/* A card's lines don't wrap, even in the narrowest column. */
@container (max-width: 20rem) {
  .score small { font-size: 0.72rem; }
  .score .token { grid-row: span 2; }
  .score .pillar { grid-column: span 2; }
}

/* Upright, or with no room for that column, everything else goes under the board. */
@media (max-width: 52rem) and (orientation: portrait), (max-width: 480px) {
  /* The board leaves room for the title and the news. */
  :root { --board: min(100%, max(100svh - 14rem, 50svh)); }
  main { grid-template: "header" auto "board" auto "side" 1fr / minmax(0, 44rem); padding: 0 0 1rem; }
  main > header { padding: 1rem 1.25rem 0; }
  .stage { position: relative; top: 0; justify-self: center; width: var(--board); }

  /* It's a screen high, so the page can't get shorter and scroll back while the board is showing. */
  aside { min-height: 100lvh; gap: 0.3rem; padding: 0 1.25rem; }
  .score { padding-block: 0.25rem; }
  .reasons { max-height: none; }
  #turns { flex-basis: 10rem; }
  #turns button { padding-block: 0.45rem; }

  /* The news comes first, and keeps room for four lines, so that the buttons stay put. */
  [role="tabpanel"], .report { display: contents; }
  .news { order: -4; min-height: 6.7rem; }
  .scores { order: -3; }

  /* The board has to stay in view while these are used, so whatever is long comes after them. */
  .strip { order: -2; }
  aside .choices, .steps, .commands { order: -1; }
}
