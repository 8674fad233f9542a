.finish { display: grid; grid-template-columns: 1fr 1fr; align-items: center; gap: 8px; height: 4.6rem; flex: none }
.finish > div { text-align: center }
.prize { font-size: 2rem; animation: land 0.45s cubic-bezier(0.3, 1.8, 0.5, 1) }
p { margin: 0; font-size: 0.9rem }
.unearned { margin-bottom: 4px; font-weight: 600; line-height: 1.2 }

button {
  height: 100%;
  border: 0;
  font-size: 1.05rem;
  font-weight: 700;
  color: var(--on-gold);
  background: var(--gold);
  box-shadow: 0 3px 0 var(--gold-edge);
}
button:hover { background: var(--gold-hover) }

@keyframes land { from { scale: 0.2 } }

@media (prefers-reduced-motion: reduce) {
  .prize { animation: none }
}
