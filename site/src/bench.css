.toolbox { display: flex; flex-flow: row wrap; justify-content: center; align-items: center; gap: 4px 16px }
h2 { margin: 0; font-size: 1.5rem; outline: 0 }
.toolbox p { width: 100%; margin: 0; text-align: center; color: var(--muted-foreground) }
.segmented button { min-height: 2.5rem }

.bench {
  display: flex;
  flex-direction: column;
  gap: 12px;
  padding: 14px;
  border-radius: 20px;
  color: #eef2f5;
  background: #222933;
  box-shadow: inset 0 0 0 1px #fff1, 0 12px 32px -12px #0007;
}

.report { min-height: 6.9rem; padding: 12px 16px; border-radius: 12px; background: #343e4c }
.note { margin: 4px 0 0; line-height: 1.35; font-weight: 600; color: #ffe08a }
.alert { margin: 0 }

.leave { height: auto; min-height: 2.5rem; margin-top: auto; white-space: normal; overflow-wrap: anywhere }

@media (width < 800px) and (orientation: portrait), (width < 600px) {
  h2 { font-size: 1.2rem }
  .toolbox p { font-size: 0.8rem }
  .segmented button { padding-inline: 9px }
}
