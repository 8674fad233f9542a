.satnav { min-height: 0 }

.display { flex: none; background: var(--sign-green); transition: background 0.25s }
.display strong { font: 700 1.45rem/1.3 var(--font-heading) }
.display p { margin: 4px 0 0; line-height: 1.35; color: #fffe }
.display.splashed { background: #1c62a3 }
.display.left_behind { background: #925511 }
.display.hinting { background: #5b47a8 }

.turns, .tools { display: flex; gap: 8px }
.turns button, .tools button { flex: 1; padding-inline: 4px; border: 0; touch-action: manipulation }
.tools button { min-height: 2.5rem; background: var(--dashboard-button) }
.tools button:hover:enabled { background: var(--dashboard-button-hover) }

.turns button {
  flex-direction: column;
  gap: 2px;
  height: 4.6rem;
  font-weight: 600;
  color: #1b222b;
  background: #f6f1e2;
  box-shadow: 0 3px 0 #a9a38f;
}
.turns button:hover:enabled { background: #fff }
.turns button.hinted:enabled { background: var(--gold); box-shadow: 0 3px 0 var(--gold-edge) }
.turns button:active:enabled { translate: 0 2px; box-shadow: 0 1px 0 #a9a38f }
.turns button:disabled { color: #9aa5b3; background: #2b333f; box-shadow: none }
.turns :global(svg) { width: 1.8rem; height: 1.8rem; stroke-width: 2.6 }

/* A long list scrolls. If it grew, it could shift the map under a hand that's tracing. */
.directions { display: flex; flex: 1; flex-direction: column; gap: 8px; min-height: 9.25rem; contain: size }
.directions header { display: grid; grid-template-columns: 1fr auto; align-items: center; column-gap: 8px }
h3 { margin: 0; font-size: 0.95rem }
.tally, .nothing-yet { margin: 0; font-size: 0.9rem; color: var(--dashboard-muted) }

ol {
  display: grid;
  grid-template-columns: repeat(auto-fill, minmax(46px, 1fr));
  gap: 5px;
  margin: 0;
  padding: 0;
  overflow-y: auto;
  list-style: none;
  outline: 0;
}
li { margin: 0 }
li button {
  display: grid;
  place-items: center;
  gap: 5px;
  width: 100%;
  padding: 7px 0;
  border-radius: 8px;
  background: #303946;
  outline-offset: -2px;
}
li button:hover { background: var(--dashboard-button-hover) }
li:last-child button { background: #4b596d }
li :global(svg) { width: 1.25rem; height: 1.25rem; stroke-width: 2.6 }

.put-back { flex: none; margin-top: auto }
.share { grid-area: 1 / 2 / 3; min-height: 2.5rem; touch-action: manipulation }
.bring-back { flex: none; min-height: 2.5rem; box-shadow: inset 0 0 0 2px var(--gold); touch-action: manipulation }
.put-back, .share, .bring-back { border: 0; background: var(--dashboard-button) }
.put-back:hover, :is(.share, .bring-back):hover:enabled { background: var(--dashboard-button-hover) }

.lights { display: flex; gap: 1.5px }
i { width: 7px; height: 7px; border: 1.3px solid; border-radius: 50%; background: currentColor }
i.waited { background: none }
i.parked, i.finished { border-radius: 1px }
i.finished { opacity: 0.3 }
i.splashed { height: 3px; margin-top: 4px }

/* Forced colors blank every background that isn't one of the system's own colors. */
@media (forced-colors: active) {
  i { background: ButtonText }
  .turns button.hinted:enabled { border: 3px solid Highlight }
}
