@import "stet/look";

@palette { color: #17566b; gray: warm }

:root {
  --font-heading: "Iowan Old Style", Charter, Georgia, "Liberation Serif", serif;
  --font-typed: "Courier Prime", "Courier New", "Liberation Mono", monospace;
  --font-size: 15px;
  --radius: 6px;

  /* Paper is the same in dark mode, so these are fixed. */
  --print: #2b2b29;
  --carbon: #27348b;
  --stamp-red: #b3201b;
}

.canary { --sheet: #fdf5c9 }
.white { --sheet: #fffefa }
.pink { --sheet: #fde9e7 }

h1 { font-size: 2rem }
h2 { font-size: 1.3rem }

/* The frame */
.account button { height: auto; text-align: start }
.account small { display: block; font-weight: 400; color: var(--muted-foreground) }
/* A manager's links don't all fit a tablet's bar with their icons. */
@media (48rem < width < 66rem) { .shell > header nav svg { display: none } }

.list small { white-space: normal; overflow-wrap: anywhere }
/* On a phone, an entry's buttons go below its recalls. */
.list > li:has(.entry-recalls) { flex-wrap: wrap }
.list > li:has(.entry-recalls) > div { flex: 1 1 18rem }
.short-form { max-width: 28rem }
.with-aside { display: grid; grid-template-columns: minmax(0, 1fr); gap: 2rem; align-items: start }
@media screen and (width >= 60rem) {
  .with-aside { grid-template-columns: minmax(0, 1fr) 22rem }
}

@media (width < 60rem) { .aside-first > :last-child { order: -1 } }
@media print { .screen-only, .shell > header { display: none } }

/* Signing in */
.doorway { display: grid; place-items: center; min-height: 100dvh; padding: 1rem; background: linear-gradient(#0e3441, #17566b 60%, #3d8291) }
.sign-in { width: 100%; max-width: 24rem; margin-inline: auto }
.sign-in hgroup svg { width: 2.5rem; height: 2.5rem; color: var(--primary-text) }
.signed-out { visibility: hidden }
.sign-in-again { width: 26rem; border: 0; background: none; box-shadow: none }
.sign-in-again[open] { display: grid; gap: 1rem }
.sign-in-again > .row { order: -1 }
.sign-in-again::backdrop { background: var(--background) }

/* The farm's setup */
.line-chips { display: flex; flex-wrap: wrap; gap: .5rem }
.line-chips .retired { text-decoration: line-through; color: var(--muted-foreground) }

/* The list of slips that a form would void, or of lots that it would recall */
.void-warning, .recall-warning { padding: .75rem 1rem; border-inline-start: 4px solid var(--destructive); background: light-dark(#fde9e7, #3c1a18); font-size: .9rem }
:is(.void-warning, .recall-warning) ul { margin-block: .25rem; padding: 0; list-style: none }
