.toolbox { display: flex; flex-flow: row wrap; justify-content: center; align-items: center; gap: 4px 16px }
h2 { margin: 0; font-size: 1.5rem; outline: 0 }
.toolbox p { width: 100%; margin: 0; text-align: center; color: var(--muted-foreground) }
.segmented button { min-height: 2.25rem }

.report { background: var(--dashboard-button) }
.report.ready { background: var(--sign-green) }
.verdict { font: 700 1.15rem/1.3 var(--font-heading) }
.note { margin: 4px 0 0; line-height: 1.35; font-weight: 600; color: #ffe08a }
.alert { margin: 0 }

.pair { display: flex; gap: 8px }
.pair button { flex: 1; min-height: 2.5rem }
.pair button, li button { border: 0; background: var(--dashboard-button); touch-action: manipulation }
.pair button:hover:enabled, li button:hover { background: var(--dashboard-button-hover) }
.pair .play:enabled { font-weight: 700; color: var(--on-gold); background: var(--gold) }
.pair .play:hover:enabled { background: var(--gold-hover) }

.particulars { display: grid; grid-template-columns: minmax(0, 1fr) 4rem 4rem; gap: 8px }
label { margin: 0 }
input, select { width: 100%; min-width: 0 }

ul { display: grid; gap: 6px; margin: 0; padding: 0; list-style: none; outline: 0 }
li { display: grid; grid-template-columns: auto 1fr auto auto; align-items: center; gap: 8px; margin: 0; font-size: 0.85rem; line-height: 1.2 }
li small { display: block; color: var(--dashboard-muted) }

.leave { height: auto; min-height: 2.5rem; margin-top: auto; white-space: normal; overflow-wrap: anywhere }

@media (width < 800px) and (orientation: portrait), (width < 600px) {
  h2 { font-size: 1.2rem }
  .toolbox p { font-size: 0.8rem }
  .segmented button { padding-inline: 9px }
}
