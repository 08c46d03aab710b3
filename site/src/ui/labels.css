.labels { position: absolute; inset: 0; pointer-events: none; user-select: none; }
span { position: absolute; top: 0; left: 0; translate: -50% -50%; white-space: nowrap; }

.port {
  font-size: 10.5px;
  font-weight: 600;
  letter-spacing: 0.07em;
  text-transform: uppercase;
  color: #fff3dc;
  text-shadow: 0 0 3px black, 0 1px 6px black;
}

.herd { font: italic 13px var(--font-heading); color: #b5d3f0; text-shadow: 0 0 5px var(--night); opacity: 0.85; }

.forecast {
  font: italic 13px/1.1 var(--font-heading);
  text-align: center;
  color: var(--expected);
  text-shadow: 0 0 3px black, 0 0 5px var(--night);
}

.forecast small { display: block; font: 0.8em var(--font-sans); color: inherit; }
.speed { padding: 0 0.4rem; border-radius: 1rem; font-size: 11px; background: var(--glass); }

@media (max-width: 760px) {
  .port { font-size: 8px; letter-spacing: 0; }
  .herd, .forecast { font-size: 10px; }
  .forecast small { display: none; }
}
