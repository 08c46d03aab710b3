.planner { margin: -0.4rem -0.5rem -0.3rem; }

/* "All year" is down the side, and each row has two seasons. */
.planner :global([role="tablist"]) {
  display: grid;
  grid-template-columns: 0.8fr repeat(6, 1fr);
  gap: 1px;
  overflow: visible;
  border: 0;
  box-shadow: none;
}

.planner :global([role="tab"]) {
  position: relative;
  min-width: 0;
  height: auto;
  min-height: 36px;
  margin: 0;
  padding: 0;
  border: 0;
  border-radius: 6px;
  background: #ffffff0f;
  white-space: normal;
}

.planner :global([role="tab"]:first-child) { grid-row: span 2; }
.planner :global([aria-selected="true"]) { color: white; background: #ffffff2e; box-shadow: inset 0 0 0 1px white; }
.planner :global([role="tabpanel"]) { margin: 0.3rem 0.5rem 0; padding: 0; }

.dates { font-size: 12px; font-weight: 500; line-height: 1.15; }
small { display: block; font-size: 10px; font-weight: 400; color: inherit; }
.today { color: var(--brisk); font-weight: 700; }

.today::before, .zoned::after { content: ""; position: absolute; }
.today::before { top: 0; left: calc(50% - 4px); border: 4px solid transparent; border-top-color: var(--brisk); }
.zoned::after { inset: auto 7px 2px; height: 3px; border-radius: 2px; background: var(--calm); }

p { margin: 0; font-size: 12px; color: var(--muted-foreground); }
.estimate { color: var(--foreground); }
