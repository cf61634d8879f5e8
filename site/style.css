@import "stet/look";

/* Paprika, on warm paper. A screen's own rules are in the .css file that has its name. */
@palette { color: #b8431f; gray: warm }

:root {
  --font-heading: "Iowan Old Style", "Palatino Linotype", Palatino, Georgia, "Liberation Serif", serif;
  --font-size: 15px;
  --radius: 10px;
}

h2 { font: 600 1.35rem/1.25 var(--font-heading) }

/* The grids here space their own text. */
:where(main > *) :where(h1, h2, h3, p, article > *) { margin-block: 0 }
hgroup { display: grid; justify-items: start; gap: 0.25rem }

/* A link or another long word breaks, and doesn't widen the page. A table's columns keep theirs whole. */
main { overflow-wrap: anywhere }
:where(main) :where(table, button, .button, .badge, nav) { overflow-wrap: break-word }

.wide-form { max-width: none }
.two-columns { --gap: 2.5rem; --column-width: 21rem }
.two-columns > * { --gap: 1rem }

/* A dish may have six variables with long names, so their columns have to be able to shrink. */
table th { white-space: normal }
table th button { white-space: nowrap }
table td.wrap { min-width: 5rem }

.sign-in { width: 100%; max-width: 24rem; margin-inline: auto }
.signed-out { visibility: hidden }
.sign-in-again { width: 26rem; border: 0; background: none; box-shadow: none }
.sign-in-again[open] { display: grid; gap: 1rem }
.sign-in-again > .row { order: -1 }
.sign-in-again::backdrop { background: var(--background) }
fieldset[name=code] { display: contents }

/* A variable has the same color wherever it's shown. */
.color-1 { --ink: var(--ink-1); --tint: var(--tint-1) }
.color-2 { --ink: var(--ink-2); --tint: var(--tint-2) }
.color-3 { --ink: var(--ink-3); --tint: var(--tint-3) }
.color-4 { --ink: var(--ink-4); --tint: var(--tint-4) }
.color-5 { --ink: var(--ink-5); --tint: var(--tint-5) }
.color-6 { --ink: var(--ink-6); --tint: var(--tint-6) }

/* A variable's name, and then its options. */
.options { display: flex; flex-wrap: wrap; gap: 0.4rem }
.options > h3, .options > legend { width: 100%; color: var(--ink); font: 600 0.95rem var(--font-sans) }
.option { padding: 0.3rem 0.8rem; border-radius: 1rem; background: var(--tint); color: var(--ink) }
.option.chosen { background: var(--ink); color: var(--background); font-weight: 500 }

/* An option that can be picked is a radio button, whose input covers it unseen. */
label.option { position: relative; display: block; padding: 0.5rem 1.1rem; border-radius: 1.5rem }
label.option > input { position: absolute; inset: 0; width: 100%; height: 100%; margin: 0; opacity: 0; cursor: pointer }
label.option:has(:focus-visible) { outline: 2px solid var(--ring); outline-offset: 2px }
label.option:hover { box-shadow: inset 0 0 0 1px var(--ink) }

/* A part of a screen, whose header has a heading and then any buttons. */
.part { display: grid; grid-template-columns: minmax(0, 1fr); align-content: start; gap: 0.9rem; padding-top: 1rem }
.part > header { display: flex; flex-wrap: wrap; align-items: end; justify-content: space-between; gap: 0.5rem 1rem }

/* Holds a VariableCard for each variable. */
.variable-cards { display: grid; grid-template-columns: repeat(auto-fill, minmax(min(18rem, 100%), 1fr)); gap: 1rem }
