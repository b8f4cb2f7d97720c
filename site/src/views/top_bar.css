.top-bar { display: flex; align-items: center; gap: 0.4rem; min-height: 4rem }
h1 { display: flex; align-items: center; gap: 0.5rem; margin-inline-end: auto; font-size: 1.3rem }
.total { margin-inline-end: 0.5rem }

@media (max-width: 52rem) {
  h1 { font-size: 0.95rem; line-height: 1.1 }
}
