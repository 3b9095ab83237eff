.diagram { display: block; width: 100%; max-width: 29rem; height: auto; margin-inline: auto }
text { text-anchor: middle; fill: var(--status-color); font-size: 14px }

circle, rect {
  fill: color-mix(in srgb, var(--status-color) 11%, var(--card));
  stroke: var(--status-color);
}
circle { stroke-width: 2 }
.tone-silent circle { fill: none; stroke-dasharray: 4 4 }
.tone-moving circle { fill: var(--status-color) }
.tone-moving .initials { fill: var(--card) }

.initials { font-size: 18px; font-weight: 600 }
.initials, .outsider text { dominant-baseline: central }
.name { fill: var(--foreground); font-size: 15px; font-weight: 600 }

.arrow { fill: none; stroke: var(--status-color); stroke-width: 2.5; stroke-linecap: round; stroke-linejoin: round }

.thumbnail .initials { font-size: 23px }
.thumbnail .arrow { stroke-width: 4 }
