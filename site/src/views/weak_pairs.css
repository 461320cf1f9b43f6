.weak-pairs { display: grid; grid-template-columns: minmax(0, 1fr) 21rem; gap: 1.2rem 2.2rem }

@media (width < 56rem) {
  .weak-pairs { grid-template-columns: minmax(0, 1fr) }
}

header { display: flex; flex-wrap: wrap; align-items: baseline; gap: 0 0.8rem }
h2 { margin-bottom: 0.3rem }
ol { margin: 0; padding: 0 }

li {
  display: grid;
  grid-template-columns: auto 1fr auto;
  align-items: center;
  gap: 0.8rem;
  margin: 0;
  padding-block: 0.5rem;
  line-height: 1.25;
}

li + li { border-top: 1px solid var(--border) }
small { color: var(--muted-foreground) }
.cost, .total { font-weight: 600; font-variant-numeric: tabular-nums }
.total { margin-top: 0.2rem; padding-top: 0.6rem; border-top: 1px solid var(--border) }
