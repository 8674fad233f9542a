rect { opacity: 0; animation: burst cubic-bezier(0.1, 0.8, 0.3, 1) }

@keyframes burst {
  0%, 80% { opacity: 1 }
  100% { translate: var(--throw) 0; rotate: 500deg }
}

@media (prefers-reduced-motion: reduce) {
  rect { animation: none }
}
