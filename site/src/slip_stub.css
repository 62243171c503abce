.stub {
  display: grid;
  gap: .15rem;
  align-content: start;
  padding: .7rem .9rem .8rem;
  border-top: 2px dotted #0004;
  background: var(--sheet);
  color: var(--print);
  font-size: .9rem;
  text-decoration: none;
  box-shadow: 0 0 0 1px #0001, 0 2px 4px #0002;
}
.stub:hover { box-shadow: 0 0 0 1px #0003, 0 5px 10px #0003 }
.spread { display: flex; gap: .75rem; justify-content: space-between; overflow-wrap: anywhere }
.spread > :nth-child(2) { flex: none }
.typed { font: 1.25rem / 1.4 var(--font-typed); color: var(--carbon) }
.serial { font-family: var(--font-typed); color: var(--stamp-red) }

.small-stamp {
  justify-self: center;
  margin-top: .4rem;
  padding: 0 .5rem;
  rotate: -3deg;
  border: 3px double;
  border-radius: 4px;
  color: var(--stamp-red);
  font-weight: 800;
  letter-spacing: .07em;
  text-transform: uppercase;
}
.done { color: #1d6b3c }

.to-do {
  display: flex;
  gap: .4rem;
  align-items: center;
  margin: .6rem -.9rem -.8rem;
  padding: .4rem .9rem;
  background: var(--primary);
  color: var(--primary-foreground);
  font-weight: 600;
}
