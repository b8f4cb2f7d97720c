.panel { padding: 0.9rem; border: 1px solid var(--border); border-radius: 14px; background: var(--card) }
header { display: flex; align-items: center; justify-content: space-between }
h3 { font-size: 1.05rem }
form { display: flex; flex-flow: row wrap; align-items: end; gap: 0.4rem }
label { flex: 1; min-width: 3.75rem }
input, select { width: 100%; min-width: 0 }

/* A field keeps room for its digits, its padding and its spinner, so the button may have to wrap. */
label:has(input) { min-width: calc(4ch + 2.75rem) }

.fields { display: flex; flex-wrap: wrap; gap: 0.4rem }
.erase { color: var(--destructive) }
form button { align-self: end }
[aria-pressed="true"] { background: var(--brass); color: var(--ink) }
