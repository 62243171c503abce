.entry-recalls { margin-top: .4rem; row-gap: .2rem }
.clearing { --gap: .2rem; margin-top: .4rem; border: 0 }
.clearing summary { width: fit-content; font-weight: 600 }
.clearing form { gap: .5rem }
