.toolbar { display: flex; flex-wrap: wrap; align-items: center; gap: 0.4rem }
.tally { margin-inline-end: auto }
.tally b { margin-inline-end: 0.3rem; font: 700 1.2rem var(--font-heading) }
button { min-height: 2.6rem }

@media (max-width: 30rem) {
  .tally b { display: block; margin: 0; font-size: 0.95rem }
  button { padding-inline: 0.55rem }
}
