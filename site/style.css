@import "stet/look";

@palette { color: #1f7a5c; gray: warm }

:root {
  --radius: 12px;
  --font-heading: ui-rounded, "Nunito", "Trebuchet MS", var(--font-sans);

  --sign-green: #17664c;

  /* Gold marks the thing to do next. */
  --gold: #ffd34d;
  --gold-hover: #ffde78;
  --gold-edge: #b88c10;
  --on-gold: #2e2200;

  /* In dark mode, it's an evening picnic. */
  --grass: light-dark(#b5d98a, #35573f);
  --lawn: light-dark(#d9edaa, #6f9560);
  --sand: light-dark(#f4e4b4, #8b8263);
  --shallows: light-dark(#9adcec, #3a7793);
  --water: light-dark(#6cc5e6, #285f82);
  --curb: light-dark(#f3efe0, #7d8580);
  --tarmac: light-dark(#697180, #2b303b);
  --scenery-opacity: 1;
}

@media (prefers-color-scheme: dark) {
  :root { --scenery-opacity: 0.6 }
}

/* The box round a town's map, or the draft's. */
.map-frame {
  position: relative;
  margin-inline: auto;
  overflow: hidden;
  border-radius: 20px;
  box-shadow: 0 1px 2px #0002, 0 12px 32px -12px #0005;
  user-select: none;
}

/* The dark panel beside the map, which is the satnav or the workshop's bench, and its screen. */
.dashboard {
  --dashboard-button: #343e4c;
  --dashboard-button-hover: #435062;
  --dashboard-muted: #aeb8c5;

  display: flex;
  flex-direction: column;
  gap: 12px;
  padding: 14px;
  border-radius: 20px;
  color: #eef2f5;
  background: #222933;
  box-shadow: inset 0 0 0 1px #fff1, 0 12px 32px -12px #0007;
}
.readout { min-height: 6.9rem; padding: 12px 16px; border-radius: 12px }

/* The notice about stars is also at the foot of the window, where it would cover a toast. This
   goes by a variable, since a selector that goes on after :root:has() is slow to restyle. */
:root:has(#notices button) { --toasts-bottom: 5.5rem }
.toasts { --toasts-inset: auto 1rem var(--toasts-bottom, 1rem) auto }

/* A question can hold a town's name, which may be one long word. */
dialog.confirm { overflow-wrap: anywhere }
