.open-recalls { padding: .9rem 1.1rem; border-inline-start: 4px solid var(--destructive); background: light-dark(#fde9e7, #3c1a18); overflow-wrap: anywhere }
.open-recalls h2 { display: flex; gap: .5rem; align-items: center; margin: 0 }
.open-recalls ul { margin: .4rem 0 0; padding: 0; list-style: none }
