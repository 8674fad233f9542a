.page {
  --map-height: max(100dvh - 10.5rem, min(22rem, 65dvh));

  max-width: 92rem;
  margin-inline: auto;
  padding: 0 24px 20px;
  outline: 0;
}

header { display: flex; align-items: center; gap: 6px; height: 4.25rem }

/* The title is a road sign. */
h1 {
  margin: 0 auto 0 0;
  padding: 8px 16px;
  border-radius: 10px;
  font-size: 1.15rem;
  line-height: 1.15;
  color: #fff;
  background: var(--sign-green);
  outline: 2px solid #fff;
  outline-offset: -5px;
}
h1 span { color: #ffd95e }

main {
  display: grid;
  grid-template: auto minmax(var(--map-height), 1fr) / minmax(0, 1fr) 21.5rem;
  gap: 12px 20px;
  align-items: start;
}
main > :global(.dashboard) { grid-area: 1 / 2 / 3; align-self: stretch }

hgroup {
  display: flex;
  flex-flow: row wrap;
  justify-content: center;
  align-items: baseline;
  gap: 0 10px;
  min-height: 3.6rem;
  margin: 0;
  text-align: center;
}
h2 { margin: 0; font-size: 1.5rem; overflow-wrap: anywhere }
hgroup p { margin: 0; font-size: 1rem; color: var(--muted-foreground) }
hgroup .caption { font-size: 0.85rem }
hgroup .best { display: flex; align-self: center; font-size: 1.1rem }
.advice { width: 100% }

@media (width < 800px) and (orientation: portrait), (width < 600px) {
  .page { --map-height: 56dvh; padding: 0 10px 16px }
  header { height: 3.75rem; gap: 0 }
  h1 { padding: 7px 12px; font-size: 0.85rem }
  header button { padding-inline: 9px }
  h1 span { display: block }
  main { display: flex; flex-direction: column; align-items: stretch; gap: 10px }
  h2 { font-size: 1.2rem }
  hgroup p { font-size: 0.9rem; line-height: 1.3 }
}
