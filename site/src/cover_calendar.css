.panel { display: grid; grid-template-columns: minmax(0, 1fr); gap: 0.5rem; padding: 0 }
.legend { --gap: 1.25rem; font-size: 0.8125rem; row-gap: 0.25rem }

.week {
  display: grid; grid-auto-flow: column; grid-auto-columns: minmax(0, 1fr); gap: 0.5rem;
  margin: 0; padding: 0; list-style: none;
}

.day {
  position: relative; display: flex; flex-direction: column; gap: 0.1875rem;
  min-height: 6rem; margin: 0; padding: 0.5rem; font-size: 0.8125rem; line-height: 1.35;
  border: 1px solid var(--border); border-radius: var(--radius); background: var(--card);
}
.day.idle { background: var(--muted); border-color: transparent }
.day.waiting { background: color-mix(in srgb, var(--asking) 14%, var(--card)) }
.day.declined, .day.uncoverable { background: color-mix(in srgb, var(--destructive) 9%, var(--card)) }
.day:hover, .day.requested { border-color: var(--primary) }
.day.requested { box-shadow: 0 0 0 1px var(--primary) }

.head { display: flex; flex-wrap: wrap; align-items: center; justify-content: space-between; gap: 0 0.5rem; padding: 0 0.25rem 0.25rem }
.head button { width: auto; font-weight: 600 }
.head :global(.status) { font-size: 0.75rem }
.covered .head :global(.status) { color: var(--muted-foreground) }
[aria-current=date] .head button { margin-inline-start: -0.25rem; padding-inline: 0.5rem; border-radius: 1rem; background: var(--primary); color: var(--primary-foreground) }

/* The whole day is the button's target, apart from the marks, which have tooltips. */
.head button::after { content: ""; position: absolute; inset: 0 }
.day :global(.mark) { position: relative }

.line { display: flex; gap: 0.375rem; margin: 0; padding: 0.125rem 0.25rem; border-radius: 0.375rem; overflow-wrap: anywhere }
.line :global(svg) { flex: none; width: 0.875rem; height: 0.875rem; margin-top: 0.125rem }
.away { background: color-mix(in srgb, var(--primary-text) 13%, transparent); color: var(--primary-text); font-weight: 500 }
.hoping { color: var(--muted-foreground); outline: 1px dashed var(--input); outline-offset: -1px }

@media (max-width: 60rem) {
  .panel { gap: 1.5rem }
  .week { grid-auto-flow: row }
  .day { min-height: 0 }
  .for-request .day:not(.requested) { display: none }
  .head:last-child { padding-bottom: 0 }
}
