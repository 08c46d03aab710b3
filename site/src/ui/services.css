.services { margin: 0 -0.5rem; padding: 0; list-style: none; }
li { margin: 0; border-radius: 8px; }
li.open, li:hover { background: #ffffff0f; }

.service { display: block; width: 100%; padding: 0.35rem 0.5rem 0.2rem; }
.heading { display: flex; flex-wrap: wrap; align-items: center; gap: 0 0.4rem; padding: 0 3px; }
.heading svg { width: 9px; height: 9px; }
b { font-weight: 500; }
.tag { padding: 0 0.4rem; border-radius: 1rem; font-size: 11px; background: #ffffff1c; }
.setting { color: var(--night); background: var(--foreground); }
.fleet { margin-left: auto; font-size: 12px; color: var(--muted-foreground); }
.fleet.grown { color: var(--brisk); }

.round-trip { display: block; width: 100%; height: auto; }
.stay, .tick { fill: #ffffff59; }
.marker { fill: white; stroke: var(--night); stroke-width: 1; }

.details { display: grid; grid-template-columns: 100%; gap: 0.4rem; padding: 0.2rem 0.5rem 0.5rem; }
.details :global(tr) { --row-background: var(--night); }
.details :global(.routes) { max-height: 10.5rem; }
.details :global(:is(table, th, td, th button)) { font-size: 12px; }
.details :global(:is(th, td)) { height: auto; padding: 0.2rem 0.25rem; }
.details :global(th button) { min-height: 0; height: auto; margin: 0; padding: 0; }

/* Each figure takes the width that it needs, and the first column wraps in whatever is left. */
.details :global(table) { table-layout: auto; width: 100%; min-width: 0; }
.details :global(:is(th, td)) { width: auto; min-width: 0; max-width: none; }
.details :global(th:first-child) { white-space: normal; }

.chooser { display: flex; flex-wrap: wrap; align-items: center; justify-content: space-between; font-size: 12px; }
.chooser button { min-width: 36px; }
.chooser [aria-pressed="true"] { color: white; background: #ffffff2e; box-shadow: inset 0 0 0 1px white; }
.chooser p { width: 100%; margin: 0; color: var(--brisk); }

.taken { color: var(--calm); font-weight: 600; }
