@import "stet/look";

@palette { color: #9c2f2a; gray: warm }

/* Whatever the device prefers, the page is sheets of parchment in a dark room. */
:root {
  color-scheme: light;
  --font-sans: "Iowan Old Style", "Palatino Linotype", Palatino, Georgia, "Liberation Serif", serif;
  --font-heading: var(--font-sans);
  --font-size: 16px;
  --radius: 6px;

  --night: #191527;
  --dusk: #2a2440;
  --dusk-edge: #494066;
  --moonlight: #c3bad9;
  --gold: #eec36b;
  --parchment: #f5ead0;
  --parchment-light: #fdf7e6;
  --parchment-edge: #cbb78c;
  --ink: #30241c;
  --faded-ink: #6b5943;
  --wax: #9c2f2a;
  --moss: #35683a;
  --alarm: #ff9d8c;

  /* A lever is iron until it's set. Then a vent shows the open air, and a furnace its embers. */
  --iron: #3a3257;
  --iron-edge: #6d6196;
  --open-air: #b5e0e6;
  --ember: #ffab5e;

  --background: var(--parchment-light);
  --card: var(--parchment);
  --popover: var(--parchment);
  --foreground: var(--ink);
  --muted-foreground: var(--faded-ink);
  --secondary: var(--parchment-light);
  --muted: var(--parchment);
  --accent: var(--parchment);
  --border: var(--parchment-edge);
}

html { background: var(--night); }

body {
  background: radial-gradient(120rem 50rem at 35% 0, #2c2447, var(--night)) no-repeat var(--night);
  line-height: 1.35;
}

h1, h2, h3, p { margin: 0; }
[tabindex="-1"] { outline: none; }
button { border: 1px solid var(--parchment-edge); }
button.primary, th button { border-color: transparent; }
q { font-style: italic; }

.parchment {
  display: grid;
  grid-template-columns: minmax(0, 1fr);
  gap: 0.65rem;
  padding: 0.9rem 1.1rem 1.1rem;
  border-radius: var(--radius);
  background: var(--parchment);
  box-shadow: inset 0 0 2.5rem #c9a86455, 0 4px 14px #0007;
}

.rubric {
  color: var(--wax);
  font-size: 0.78rem;
  font-weight: 700;
  letter-spacing: 0.12em;
  text-transform: uppercase;
}

.verdict {
  padding: 0.05rem 0.45rem;
  border: 1.5px solid;
  border-radius: 3px;
  font-size: 0.72rem;
  letter-spacing: 0.08em;
  text-transform: uppercase;
  white-space: nowrap;
}

.is-kept, .is-holding { color: var(--moss); }
.is-broken { color: var(--wax); }
.is-released { color: #2f5f93; }
.is-triggered, .is-active { color: #6c4294; }
.is-never_triggered, .is-lapsing, .is-not_yet, .is-waiting { color: var(--faded-ink); }

dialog.confirm { container-type: scroll-state; padding-bottom: 0; }
dialog.confirm p { color: var(--ink); white-space: pre-line; }

/* A question opens with the focus on a button, and would scroll past its first line to show that.
   So the buttons stay in view, and the words scroll behind them, under a shadow if there's more. */
.confirm-buttons {
  position: sticky;
  bottom: 0;
  flex-wrap: nowrap;
  margin-block: 0.75rem;
  padding-block: 0.75rem;
  background: var(--parchment);
}

.confirm-buttons button { flex: 0 1 auto; white-space: normal; }

@container scroll-state(scrollable: bottom) {
  .confirm-buttons { box-shadow: 0 -1px var(--parchment-edge), 0 -0.9rem 0.7rem -0.6rem #30241c66; }
}

/* A short window has width to spare, which brings a question's warnings into view. */
@media (max-height: 25rem) and (min-width: 30rem) {
  dialog.confirm { width: min(44rem, 100vw - 2.4rem); max-width: none; }
}

.bare { margin: 0; padding: 0; list-style: none; }
.bare > li { margin: 0; }

/* The hall stays at the top of a phone's screen, so nothing should be scrolled to behind it. */
@media (max-width: 30rem) and (min-height: 42rem) {
  html { scroll-padding-top: 56vw; }
}

@media (prefers-reduced-motion: reduce) {
  * { animation: none !important; transition: none !important; }
}
