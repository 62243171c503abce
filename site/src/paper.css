.paper {
  --font-signed: "Segoe Script", "Snell Roundhand", var(--font-heading);
  container-type: inline-size;
  position: relative;
  display: grid;
  grid-template-columns: minmax(0, 1fr);
  gap: 1rem;
  margin: 0 10px 12px 0;
  padding: 2.75rem clamp(1rem, 3vw, 2rem) 1.25rem;
  background: var(--sheet);
  color: var(--print);
  /* The two copies underneath show at the edges. */
  box-shadow: 0 0 0 1px #0002, 5px 6px 0 #f8dcdc, 5px 6px 0 1px #0002, 10px 12px 0 #f9edb4, 10px 12px 8px #0003;
}

/* The perforation where it's torn from the pad. */
.paper::before { content: ""; position: absolute; inset: 1.4rem 0 auto; border-top: 2px dotted #0004 }

header { display: flex; gap: .75rem; justify-content: space-between; align-items: end }
h2 { margin: 0; font-size: clamp(1.1rem, 4.5cqi, 1.75rem); font-weight: 700; letter-spacing: .04em; text-transform: uppercase }
.farm-name { font-size: .8rem; font-weight: 600; letter-spacing: .14em; text-transform: uppercase; overflow-wrap: anywhere }
.serial { flex: none; display: grid; text-align: end; font-family: var(--font-typed); line-height: 1.2 }
.serial b { font-size: clamp(1.1rem, 4.5cqi, 1.75rem); color: var(--stamp-red) }
.serial .unnumbered { font-weight: 400 }

.paper-boxes { display: grid; grid-template-columns: 1fr 1fr; margin: 0; border: solid var(--print); border-width: 1px 0 0 1px }
.paper-boxes > div { min-width: 0; padding: .4rem .65rem .5rem; border: solid var(--print); border-width: 0 1px 1px 0 }
.note { grid-template-columns: 1fr }
.handling { background: #0000000a }
dt, .signatures b, .added b { font-size: .68rem; font-weight: 700; letter-spacing: .07em; text-transform: uppercase; color: var(--print) }
dd {
  min-height: 1.5em;
  margin: 0;
  font: 700 1rem / 1.5 var(--font-typed);
  color: var(--carbon);
  text-shadow: 0 0 1px #27348b66;
  overflow-wrap: anywhere;
}
.large dd { font-size: clamp(1.05rem, 3.8cqi, 1.5rem) }

.signatures { display: grid; gap: .5rem 1.5rem; margin: 0; padding: 0; list-style: none; font-size: .8rem }
.signatures li { display: grid; grid-row: span 4; grid-template-rows: subgrid; gap: 0; margin: 0 }
.signatures small, .added small { font-family: var(--font-typed); font-size: .75rem }
.autograph {
  display: flex;
  align-items: end;
  min-height: 2.9rem;
  margin-bottom: .35rem;
  border-bottom: 1px solid;
  font: italic 1.55rem / 1.25 var(--font-signed);
  color: var(--carbon);
  overflow-wrap: anywhere;
}

.signed-again { display: grid; gap: .25rem }
.added { max-width: none; margin: 0; line-height: 1.25 }
.added small { white-space: nowrap }
.added span { margin-inline: .4rem; font: italic 1.2rem / 1.25 var(--font-signed); color: var(--carbon); overflow-wrap: anywhere }
.landing strong { margin-inline-start: .4rem; font: 700 1.2rem / 1 var(--font-typed); color: var(--carbon) }

.correction { font: 700 .85rem var(--font-typed); color: var(--carbon) }
.small-print { max-width: none; padding-top: .6rem; border-top: 3px double; font-size: .8rem; text-align: center }

/* It lands across the boxes, but has room of its own, so a void slip can still be read. */
.stamp {
  justify-self: center;
  width: min(34rem, 96%);
  margin-block: -.8rem;
  padding: .5rem 1rem .6rem;
  rotate: -4deg;
  border: 6px double;
  border-radius: 10px;
  color: var(--stamp-red);
  font-weight: 700;
  line-height: 1.3;
  text-align: center;
  overflow-wrap: anywhere;
}
.stamp strong { font-size: clamp(1.2rem, 5.5cqi, 2.4rem); font-weight: 900; letter-spacing: .08em; text-transform: uppercase }
.stamp-with_yard, .stamp-with_manager, .stamp-released, .stamp-unlogged { color: #8a4b00 }
.stamp-harvested { width: auto; color: #1d6b3c }

@container (width < 34rem) {
  dt { letter-spacing: 0 }
  .autograph { min-height: 1.5rem }
}

@container (width >= 34rem) {
  .handling { grid-template-columns: 1fr 1.1fr .9fr 1.2fr }
  .signatures { grid-template-columns: repeat(3, 1fr) }
}

@media print {
  .paper { --sheet: white; margin: 0; border: 1px solid; box-shadow: none; break-inside: avoid }

  /* These keep the longest slip on one sheet. */
  .paper { gap: .75rem }
  dd.long, .autograph.long { font-size: .95rem; line-height: 1.25 }
  .stamp p { font-size: .9rem }

  /* A slip that has had something added is set tighter, to make room. */
  .paper:has(.added) { gap: .45rem; padding-block: .75rem .5rem }
  .paper:has(.added)::before { content: none }
  .paper:has(.added) .paper-boxes > div { padding-block: .2rem }
  .paper:has(.added) .handling dd { font-size: .9rem }
  .paper:has(.added) :is(.long, .stamp p) { font-size: .8rem }
  .paper:has(.added) .stamp { width: 96%; margin-block: 0; rotate: -2deg }
}
