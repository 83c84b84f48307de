.warnings { display: grid; grid-template-columns: repeat(auto-fit, minmax(min(26rem, 100%), 1fr)); gap: 1rem }

.jam-card {
  --tone: var(--jam); --gap: .75rem;
  align-content: start; border: 2px solid var(--tone);
  background: color-mix(in srgb, var(--tone) 5%, var(--card));
}
.jam-card.unconfirmed { --tone: var(--unconfirmed); border-style: dashed }
.jam-card h2 { font-size: 1.35rem }
.kind {
  display: flex; align-items: center; gap: .4rem; color: var(--tone);
  font-size: .85rem; font-weight: 700; letter-spacing: .03em;
}
.reason { font-size: .875rem }

.settlements {
  display: grid; grid-template-columns: repeat(auto-fit, minmax(8rem, 1fr)); gap: .75rem 1rem;
  margin: 0; padding-block: .75rem; border-block: 1px solid color-mix(in srgb, var(--tone) 25%, transparent);
}
.settlements > div { display: block }
.settlements dt { color: var(--tone); font-size: .8rem; font-weight: 600 }
.settlements dd { margin: 0; line-height: 1.3 }
.names { font-size: 1.1rem; font-weight: 650 }
