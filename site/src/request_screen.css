.request { width: 100%; max-width: 52rem; margin-inline: auto }

/* These boxes match the ones on a filled slip, in paper.css. */
.blanks { display: grid; border: solid var(--print); border-width: 1px 0 0 1px }
.blanks > div { min-width: 0; padding: .4rem .65rem .6rem; border: solid var(--print); border-width: 0 1px 1px 0 }
label { gap: .15rem; font-size: .68rem; font-weight: 700; letter-spacing: .07em; text-transform: uppercase }
input, select, output {
  min-height: 2.6rem;
  font: 700 1.25rem / 1.5 var(--font-typed);
  letter-spacing: 0;
  text-transform: none;
  color: var(--carbon);
}
input, select { border-width: 0 0 1px; border-radius: 0; background-color: #fffb; box-shadow: none }
output { align-content: center }
.note input { font-size: 1rem }
.primary { min-height: 3rem; font-size: 1.05rem }

@container (width >= 30rem) { .blanks:not(.note) { grid-template-columns: 1fr 1fr } }
