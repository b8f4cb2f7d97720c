.help { width: min(36rem, 100vw - 1.5rem); max-width: none }
p { margin-block: 0.6rem; font-size: 0.95rem; line-height: 1.45 }
h3 { margin-top: 1.2rem }
