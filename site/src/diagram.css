.diagram { display: grid; grid-template-columns: clamp(7.25rem, 15%, 11rem) minmax(0, 1fr); gap: .5rem; padding-inline-end: .5rem }
svg { display: block; overflow: visible }

.axis { position: relative; margin: 0; padding: 0; list-style: none; font-size: clamp(.75rem, 2.5vw, .9rem) }
.axis::before { content: "Mile ↓"; position: absolute; top: 4px; right: 0; color: var(--muted-foreground); font-size: .75rem }
.axis li { position: absolute; inset-inline: 0; display: flex; align-items: baseline; justify-content: space-between; gap: .25rem; margin: 0; translate: 0 -50% }
.axis small { font-size: .7rem }
.name { overflow: hidden; color: inherit; font-weight: 600; text-decoration: none; text-overflow: ellipsis; white-space: nowrap }
.lookout .name { font-style: italic; font-weight: 400 }

.day { fill: var(--foreground); opacity: .02 }
.day.shaded { opacity: .055 }
.date { fill: var(--muted-foreground); font-size: .75rem; text-anchor: middle }
.silence { stroke: var(--muted-foreground); stroke-width: 2; stroke-dasharray: 0 5; stroke-linecap: round }
.spell { stroke: var(--ice-edge); stroke-width: .5 }
.front { stroke: var(--foreground); stroke-width: 2; pointer-events: none }
.episode { fill: var(--jam); fill-opacity: .25; stroke: var(--jam); stroke-width: 1.5 }
.episode.unconfirmed { fill: var(--unconfirmed); fill-opacity: .16; stroke: var(--unconfirmed); stroke-dasharray: 5 3 }

.dense .sighting g { scale: .8 }
@media (max-width: 40rem) {
  .sighting g { scale: .8 }
  .dense .sighting g { scale: .5 }
}
