.tools {
  position: absolute;
  inset: auto 4px 0.75rem;
  display: flex;
  flex-direction: column;
  align-items: center;
  gap: 0.3rem;
  pointer-events: none;
}

.toolbar {
  display: flex;
  flex-wrap: wrap;
  justify-content: center;
  gap: 2px;
  padding: 4px;
  border: 1px solid var(--edge);
  border-radius: 12px;
  background: var(--glass);
  pointer-events: auto;
}

hr { height: auto; margin: 6px 4px; border: 0; border-left: 1px solid var(--edge); }
button { white-space: nowrap; }
button[aria-pressed="true"] { background: #ffffff22; box-shadow: inset 0 0 0 1px currentColor; }
.tool-slow { color: var(--calm); }
.tool-gentle { color: var(--easy); }

.hint {
  margin: 0 0.75rem;
  padding: 0.1rem 0.8rem;
  border-radius: 1rem;
  font: italic 1.05rem var(--font-heading);
  text-align: center;
  background: var(--glass);
}

/* A narrow toolbar keeps the words only for the two brushes, whose icons are the same. */
@media (max-width: 940px) {
  button { padding-inline: 0.5rem; }
  :is(.tool-look, .tool-lane, .tool-eraser) span, :is(.tool-slow, .tool-gentle) :global(svg) { display: none; }
  .hint { font-size: 0.95rem; }
}

/* This keeps it to one row in a chart of 320 pixels. In a narrower one, it wraps. */
@media (max-width: 680px) {
  button { padding-inline: 0.35rem; }
}
