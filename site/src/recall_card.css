.recall { --gap: .6rem; overflow-wrap: anywhere }
.open { border-inline-start: 4px solid var(--destructive) }
.recall :is(header, h2, h3, p, ul) { margin: 0 }
.recall h3 { margin-top: .4rem; font-size: 1rem }
.answers > li { flex-wrap: wrap }
.answers > li > div { flex: 1 1 14rem }
.answers form { flex: 0 0 14rem }
.answers input { flex: 1 1 0; min-width: 0 }
.endings { --column-width: 18rem; --gap: 1.5rem; align-items: start }
.endings form { gap: .5rem }
