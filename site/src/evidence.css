.name {
  display: inline-grid;
  place-items: center;
  flex: none;
  width: 2.3em;
  height: 2.3em;
  border: 2px solid var(--tone, var(--lane));
  border-radius: 50%;
  background: var(--card);
  font: 700 0.82em / 1 var(--font-sans);
  vertical-align: 0.1em;
}

.name.asked { border-color: var(--asked); background: var(--asked); color: var(--on-asked); font-size: 0.66em; vertical-align: 0.2em; }

.horizons div { display: grid; grid-template-columns: 6em 1fr; align-items: center; min-height: 28px; }
.horizons dt { color: var(--muted-foreground); }
.horizons dd { display: flex; flex-wrap: wrap; gap: 3px; margin: 0; }
.horizons .past { --tone: var(--past); }
.horizons .future { --tone: var(--future); }

.route { --tone: var(--right); display: flex; flex-wrap: wrap; row-gap: 6px; margin: 0; padding: 0; list-style: none; }
.route.past { --tone: var(--past); }
.route.trail { --tone: var(--wrong); }
.route li { display: flex; align-items: center; margin: 0; }

.via {
  position: relative;
  margin: 0 3px 13px;
  padding: 0 9px 0 4px;
  border-bottom: 2px solid var(--tone);
  color: var(--muted-foreground);
  font-size: 0.72rem;
  line-height: 13px;
}

.via::after {
  content: "";
  position: absolute;
  right: -2px;
  bottom: -5px;
  border: 4px solid transparent;
  border-right: 0;
  border-left: 7px solid var(--tone);
}

.via.broken { border-bottom-style: dotted; color: var(--wrong); font-weight: 700; }

.comparison { display: flex; flex-wrap: wrap; align-items: center; gap: 4px 16px; }
.comparison > span { display: flex; align-items: center; gap: 6px; }
.comparison p { flex-basis: 100%; margin: 0; color: var(--muted-foreground); }
.counters { font-family: var(--font-mono); white-space: pre; }
.ahead { color: var(--asked); font-weight: 700; text-decoration: underline 2px; text-underline-offset: 3px; }
