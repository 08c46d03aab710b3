.legend { display: grid; gap: 0.3rem; margin-top: auto; font-size: 12px; color: var(--muted-foreground); }
.legend p { display: flex; align-items: center; gap: 0.5rem; margin: 0; }

.speeds { display: flex; gap: 0.75rem; }

.speeds div {
  display: flex;
  flex: 1;
  justify-content: space-between;
  padding: 0 0.4rem;
  border-radius: 1rem;
  background: linear-gradient(to right, var(--calm), var(--easy), var(--brisk), var(--racing));
}

.speeds i { font-style: normal; font-weight: 600; color: var(--night); }

.swatch { width: 14px; height: 14px; border-radius: 4px; }
.zone { border: 1px solid var(--calm); background: repeating-linear-gradient(-45deg, #3fe8d255 0 1px, #3fe8d218 1px 4px); }
.planned { border: 1px dashed; font: 12px/12px var(--font-sans); text-align: center; color: var(--calm); }
.gentle { color: var(--easy); }
.outline { border: 1.5px solid var(--expected); border-radius: 7px; }
.today { border-radius: 0; background: var(--brisk); clip-path: polygon(15% 30%, 85% 30%, 50% 70%); }
.zoned { height: 3px; background: var(--calm); }
.stain { background: radial-gradient(var(--risk) 1.2px, #5c1a62 1.6px) 0 0 / 4.66px 4.66px; }
.ring { border: 1.5px solid var(--risk); border-radius: 50%; }

h2 { font-weight: 500; outline: none; }
h2 + p { color: inherit; }
