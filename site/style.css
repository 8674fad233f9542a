@import "stet/look";

@palette { color: #1f7a5c; gray: warm }

:root {
  --radius: 12px;
  --font-heading: ui-rounded, "Nunito", "Trebuchet MS", var(--font-sans);

  /* In dark mode, it's an evening picnic. */
  --grass: light-dark(#b5d98a, #35573f);
  --lawn: light-dark(#d9edaa, #6f9560);
  --sand: light-dark(#f4e4b4, #8b8263);
  --shallows: light-dark(#9adcec, #3a7793);
  --water: light-dark(#6cc5e6, #285f82);
  --curb: light-dark(#f3efe0, #7d8580);
  --tarmac: light-dark(#697180, #2b303b);
  --scenery-opacity: 1;
}

@media (prefers-color-scheme: dark) {
  :root { --scenery-opacity: 0.6 }
}

/* The notice about stars is also at the foot of the window, where it would cover a toast. */
:root:has(#notices button) .toasts { --toasts-inset: auto 1rem 5.5rem auto }

/* A question can hold a town's name, which may be one long word. */
dialog.confirm { overflow-wrap: anywhere }
