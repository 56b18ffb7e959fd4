.verdict { --tone: var(--muted-foreground); --wash: var(--muted); padding: 0; overflow: hidden; break-inside: avoid }
.verdict.kept { --tone: var(--success); --wash: var(--success-soft) }
.verdict.missed { --tone: var(--destructive); --wash: var(--destructive-soft) }

.headline { display: flex; flex-wrap: wrap; align-items: center; gap: .5rem 1rem; padding: 1rem 1.5rem; background: var(--wash) }
.headline :global(svg) { width: 1.75rem; height: 1.75rem; color: var(--tone) }
.headline hgroup { flex: 1 1 14rem }
.headline h2 { color: var(--tone); font-size: 1.35rem }
.verdict .stats { display: grid; grid-template-columns: repeat(auto-fit, minmax(7.5rem, 1fr)); gap: 1rem; margin: 0; padding: 1.25rem 1.5rem; border: 0 }
.stats > div { border: 0; padding-top: 0 }

.working { break-inside: avoid }
.working .list { max-width: 40rem }
.working small { white-space: normal }
.working strong { white-space: nowrap }

/* The terms have the step's whole width, so that on a phone they can't run into its answer. */
.working .correction { display: grid; grid-template-columns: 1fr auto; row-gap: .25rem }
.terms { grid-column: 1 / -1; margin: 0; padding: 0; list-style: none; color: var(--muted-foreground); font-size: .8125rem; font-variant-numeric: tabular-nums; white-space: nowrap }
