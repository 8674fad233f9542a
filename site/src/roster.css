ul { display: grid; gap: 6px; margin: 0; padding: 12px 0 0; border-top: 1px solid #fff2; list-style: none }
li { display: grid; grid-template-columns: auto 3.1rem 1fr; align-items: center; gap: 8px; margin: 0; font-size: 0.85rem }

.prospects { display: flex; flex-wrap: wrap; gap: 0 6px; line-height: 1.2; color: var(--dashboard-muted) }
.hazard, .afloat .prospects { font-weight: 600; color: #7fd0ff }
.parked .prospects { font-weight: 600; color: #7fe3a8 }
