.question { display: grid; min-width: 0; margin: 0; padding: 0; border: 0 }
.choices { display: grid; grid-template-columns: repeat(auto-fit, minmax(6rem, 1fr)); gap: .5rem }
.question .field-error { order: 1; grid-column: 1 / -1 }

/* The whole tile is the radio button, so that it can be hit with a glove on. */
.choice {
  position: relative; display: flex; flex-direction: column; align-items: center; justify-content: center;
  gap: .15rem; width: auto; min-height: 3.25rem; padding: .75rem .25rem;
  border: 1px solid var(--input); border-radius: var(--radius);
  font-size: 1.05rem; font-weight: 600; text-align: center;
}
.choice input { position: absolute; inset: 0; width: 100%; height: 100%; margin: 0; opacity: 0; cursor: pointer }
.choice small { font-size: .75rem; font-weight: 400 }
.choice:has(:checked) {
  border-color: var(--primary-text); box-shadow: inset 0 0 0 2px var(--primary-text);
  background: color-mix(in srgb, var(--primary) 12%, transparent);
}
.choice:has(:focus-visible) { outline: 2px solid var(--ring); outline-offset: 2px }

.send { width: 100%; min-height: 3.25rem; font-size: 1.05rem }
