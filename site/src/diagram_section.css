.paging { --gap: .25rem; flex-wrap: nowrap }
.paging input { width: auto }

.key { gap: .5rem 2.25rem; font-size: .85rem }
.key > .row { gap: .25rem .8rem }
.front-line { height: 0; border-color: var(--foreground); rotate: 30deg }
.marked { --tone: var(--jam); border: 1.5px solid var(--tone); background: color-mix(in srgb, var(--tone) 22%, transparent) }
.marked.unconfirmed { --tone: var(--unconfirmed); border-style: dashed }
