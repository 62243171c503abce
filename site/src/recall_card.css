.recall { overflow-wrap: anywhere }
.open { border-inline-start: 4px solid var(--destructive) }
h2, h3 { margin: 0 }
h3 { font-size: 1rem }
.answers > li { flex-wrap: wrap }
.answers > li > div { flex: 1 1 14rem }
.answers input { width: 8rem }
.endings { --column-width: 18rem }
