.strip { display: grid; grid-template-columns: repeat(7, minmax(0, 1fr)); gap: 2px }
@media (width >= 44rem) { .strip { grid-template-columns: repeat(21, minmax(0, 1fr)) } }

.day {
  position: relative;
  display: grid;
  place-content: center;
  gap: 0;
  height: 2.5rem;
  min-width: 0;
  padding: 0;
  border: 0;
  border-radius: 4px;
  font-size: .82rem;
  font-weight: 600;
  line-height: 1.15;
  text-align: center;
  print-color-adjust: exact;
}
.day small { font-size: .62rem; font-weight: 400; color: inherit }

/* Each kind of blocked day has a pattern too, for glare on the water and for color blindness. */
.clear { background: light-dark(#cfe9d6, #1d4630); color: light-dark(#14492a, #c5ecd1) }
.waiting {
  background: radial-gradient(#b9800033 1px, transparent 1.4px) 0 0 / 5px 5px light-dark(#fcebc0, #433410);
  color: light-dark(#654200, #f6dc9c);
}
.up {
  background: repeating-linear-gradient(90deg, #4a90c024 0 2px, transparent 2px 6px) light-dark(#deedf7, #16344a);
  color: light-dark(#17466b, #bfdef5);
}
.closed {
  background: repeating-linear-gradient(135deg, #d0404026 0 2px, transparent 2px 6px) light-dark(#fadedb, #4a1d1b);
  color: light-dark(#861a15, #f8c4bf);
}
.booked::after { content: ""; position: absolute; inset: auto 0 0; height: 4px; border-radius: 0 0 4px 4px; background: light-dark(var(--carbon), #a5b1ff) }
button.day { opacity: 1; box-shadow: none }
.day[aria-pressed=true] { background: var(--carbon); color: white }

.legend { margin-bottom: .75rem; display: flex; flex-wrap: wrap; gap: .35rem 1.25rem; padding: 0; list-style: none; font-size: .85rem }
.legend li { display: flex; gap: .4rem; align-items: center; margin: 0 }
.legend .day { width: 1.15rem; height: 1.15rem }
