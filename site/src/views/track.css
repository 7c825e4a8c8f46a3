.track { display: block; width: 100%; overflow: visible }

.coming { fill: var(--marker); opacity: 0.22 }
.tick { stroke: var(--border); opacity: 0.6 }
.rail { stroke: var(--border) }

.arc { fill: none; stroke: var(--soon); stroke-width: 1.8; vector-effect: non-scaling-stroke }
.arc.faint { stroke-dasharray: 2 2; stroke-width: 1.2; opacity: 0.55 }

/* There can be thousands of dots, which is too many for a browser to animate. */
circle { fill: var(--setter); stroke: var(--card); stroke-width: 1 }
circle.draft { fill: var(--card); stroke: var(--setter); stroke-width: 2; r: 3.5px }
circle.faint { opacity: 0.35 }
circle:hover { stroke: var(--foreground); opacity: 1 }

@media (max-width: 640px) {
  circle { r: 3.4px }
  circle.draft { r: 2.4px; stroke-width: 1.5 }
}
