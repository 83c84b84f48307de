/* It has a row of the header to itself. */
.uncopied { display: grid; flex-basis: 100%; gap: .5rem }
.uncopied > button { justify-self: start }

/* The marks beneath it go on changing, so it leaves them room. */
.uncopied textarea { max-height: 35vh }
