aside {
  display: flex;
  flex-direction: column;
  gap: 0.8rem;
  padding: 1rem;
  overflow-y: auto;
  border-left: 1px solid var(--edge);
}

h1 { margin: 0; font-size: 1.45rem; font-weight: 500; line-height: 1.2; }
.date, dt, .aim { margin: 0; color: var(--muted-foreground); }

.clock { display: flex; align-items: center; }
.date { flex: 1; }
.clock [aria-pressed="true"] { color: var(--calm); background: #ffffff1c; }

.figures { display: grid; grid-template-columns: 1.3fr 1fr auto; margin: 0; }
dt, .aim { font-size: 12px; }
dd { margin: 0; font-size: 1.6rem; line-height: 1.2; font-variant-numeric: tabular-nums; }
dd small { font-size: 1rem; color: var(--brisk); }
.risk { color: var(--risk); }

.history { display: block; width: 100%; height: 34px; margin: 0.35rem 0; border-bottom: 1px solid var(--edge); }
.unguarded { fill: #ffffff24; }
.actual { fill: var(--risk); opacity: 0.8; }
.aim.met { color: var(--calm); }

.watchers { font-size: 13px; font-weight: 400; }
