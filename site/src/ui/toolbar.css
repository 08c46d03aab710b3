.toolbar {
  position: absolute;
  inset: auto 0 0.75rem;
  display: flex;
  gap: 2px;
  width: fit-content;
  margin: auto;
  padding: 4px;
  border: 1px solid var(--edge);
  border-radius: 12px;
  background: var(--glass);
}

hr { height: auto; margin: 6px 4px; border: 0; border-left: 1px solid var(--edge); }
button { white-space: nowrap; }
button[aria-pressed="true"] { background: #ffffff22; box-shadow: inset 0 0 0 1px currentColor; }
.tool-slow { color: var(--calm); }
.tool-gentle { color: var(--easy); }

.hint {
  position: absolute;
  inset: auto 1rem 3.9rem;
  width: fit-content;
  margin: auto;
  padding: 0.1rem 0.8rem;
  border-radius: 1rem;
  font: italic 1.05rem var(--font-heading);
  text-align: center;
  background: var(--glass);
  pointer-events: none;
}

/* A narrow toolbar keeps the words only for the two brushes, whose icons are the same. */
@media (max-width: 940px) {
  button { padding-inline: 0.5rem; }
  :is(.tool-look, .tool-lane, .tool-eraser) span, :is(.tool-slow, .tool-gentle) :global(svg) { display: none; }
  .hint { font-size: 0.95rem; }
}
