.warnings { display: grid; gap: 1rem }

/* It's plainer than a mark, but mustn't be taken at a glance for the words about a quiet river. */
.silence-notice { max-width: none; border-inline-start: 4px solid var(--unconfirmed); font-weight: 600 }

.jam-card {
  --tone: var(--jam);
  display: grid; gap: .75rem 3rem; border: 2px solid var(--tone);
  background: color-mix(in srgb, var(--tone) 5%, var(--card));
}
.jam-card.unconfirmed { --tone: var(--unconfirmed); border-style: dashed }
.jam-card h2 { margin-block: .25rem; font-size: clamp(1.3rem, 4vw, 1.7rem) }
.kind { display: flex; align-items: center; gap: .4rem; color: var(--tone); font-weight: 700 }
.reason { align-self: end; font-size: .875rem }

/* The settlements are strung down a line, as they are down the river. */
.settlements { display: block; align-self: center; margin: 0 }
.settlements > div {
  position: relative; display: grid; grid-template-columns: 4.75rem 1fr; align-items: baseline;
  column-gap: 1.75rem; padding-bottom: .6rem; line-height: 1.35;
}
.settlements > div:last-child { padding-bottom: 0 }
.settlements > div:not(:last-child)::before {
  content: ""; position: absolute; top: .75rem; left: calc(5.5rem - 2px); width: 4px; height: 100%;
  background: var(--tone);
}
.settlements > div::after {
  content: ""; position: absolute; top: .3rem; left: calc(5.5rem - 7px); box-sizing: border-box;
  width: 14px; height: 14px; border: 3px solid var(--tone); border-radius: 50%; background: var(--card);
}
.settlements dt { color: var(--tone); font-size: .8rem; font-weight: 600 }
.settlements dd { grid-column: 2; margin: 0 }
.names { font-size: 1.1rem; font-weight: 650 }

@media (min-width: 50rem) {
  .jam-card { grid-template-columns: 3fr 2fr }
  .settlements { grid-area: 1 / 2 / span 2 }
}
