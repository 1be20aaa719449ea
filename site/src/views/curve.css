header { display: flex; flex-wrap: wrap; align-items: center; justify-content: space-between; gap: 0.5rem }

/* The margins hold the axes' labels, which are drawn outside the <svg>. */
figure { margin: 0.5rem 0.5rem 0 2rem }

.chart { display: block; width: 100%; height: var(--chart-height, clamp(13rem, 26vw, 19rem)); margin-bottom: 2rem }

svg { overflow: visible }

text { fill: var(--muted-foreground); font-size: 0.78rem }
.species-tick { text-anchor: end }
.effort-tick { text-anchor: middle }
.rule { stroke: var(--border) }

.range { fill: var(--estimate); opacity: 0.1 }
.ceiling { stroke: var(--estimate); stroke-width: 1.5 }
.ceiling-label { fill: var(--estimate); font-weight: 600 }

polyline { fill: none; stroke: var(--seen); stroke-linejoin: round; vector-effect: non-scaling-stroke }
.area { fill: var(--seen); opacity: 0.12 }
.count { stroke-width: 2.5 }
.forecast { stroke-width: 2; stroke-dasharray: 2 5; stroke-linecap: round }

.marker { stroke: var(--seen); opacity: 0.5 }
.visit { fill: var(--card); stroke: var(--seen); stroke-width: 2 }
.visit.gained { fill: var(--seen) }
.crowded .visit { r: clamp(2px, 0.4vw, 3.5px); stroke-width: 1.5 }
.chart .visit.marked { r: 6.5px }

figcaption { display: flex; flex-wrap: wrap; gap: 0.25rem 1.1rem; color: var(--muted-foreground); font-size: 0.8rem }
figcaption strong { margin-inline-end: auto }

.key { display: inline-flex; align-items: center; gap: 0.4rem }
.key::before { content: ""; box-sizing: border-box; width: 0.7rem; height: 0.7rem; border: 2px solid var(--seen); border-radius: 50% }
.key.gained::before { background: var(--seen) }
.key.ahead::before { width: 1.1rem; height: 0; border-width: 2px 0 0; border-style: dotted; border-radius: 0 }
.key.likely::before { width: 1.1rem; border: 0; border-radius: 2px; background: var(--estimate); opacity: 0.25 }

.story {
  display: flex;
  align-items: start;
  min-height: 5.5rem;
  padding: 0.75rem 0.5rem 0.75rem 1rem;
  border-radius: var(--radius);
  background: var(--paper);
  font-size: 0.9rem;
}

.story p { display: grid; flex: 1; gap: 0.15rem; overflow-wrap: anywhere }
