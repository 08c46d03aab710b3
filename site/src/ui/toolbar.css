.toolbar {
  position: absolute;
  inset: auto 0 0.75rem;
  display: flex;
  gap: 2px;
  width: fit-content;
  margin: auto;
  padding: 4px;
  border: 1px solid var(--edge);
  border-radius: 12px;
  background: var(--glass);
}

hr { height: auto; margin: 6px 4px; border: 0; border-left: 1px solid var(--edge); }
button { white-space: nowrap; }
button[aria-pressed="true"] { background: #ffffff22; box-shadow: inset 0 0 0 1px currentColor; }
.tool-slow { color: var(--calm); }
.tool-gentle { color: var(--easy); }
