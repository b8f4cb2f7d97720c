.outcome {
  padding: 1.1rem;
  border: 2px solid var(--brass);
  border-radius: 14px;
  background: var(--card);
  animation: rise 0.3s ease-out;
}

h3 { font-size: 1.1rem; line-height: 1.25 }
p { font-size: 0.95rem; line-height: 1.45 }
.button { min-height: 2.7rem; margin-top: 0.3rem; width: 100% }

@keyframes rise { from { opacity: 0 } }
