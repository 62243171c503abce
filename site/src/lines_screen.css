.lines { display: grid; gap: .9rem; padding: 0; list-style: none }
.lines li { display: grid; gap: .4rem 1.5rem; align-items: center; margin: 0 }
.summary { position: relative; display: grid; grid-template-columns: 1fr auto; gap: 0 .5rem; align-items: center }
.summary a { font-size: 1.1rem; font-weight: 700; overflow-wrap: anywhere }
.summary a::after { content: ""; position: absolute; inset: 0 }
.summary small { grid-column: 1 / -1 }

@media (width >= 60rem) { .lines li { grid-template-columns: 16rem 1fr } }

/* A phone has room for one week of each line. */
@media (width < 44rem) { .lines :global(.day:nth-child(n + 8)) { display: none } }
