.map { border: 1px solid var(--border); border-radius: var(--radius); overflow: hidden }
svg { display: block; width: 100%; background: var(--land) }

line { stroke: var(--primary-text); stroke-width: 4.5; stroke-linecap: round }
line.unwalked { stroke: var(--trail); stroke-width: 2 }
line.doubtful { stroke: var(--doubt) }
line.uncredited { stroke: var(--muted-foreground); stroke-dasharray: 1 8 }
line.ride { stroke: var(--ride); stroke-width: 2; stroke-dasharray: 9 6; stroke-linecap: butt }

circle { fill: var(--card); stroke: var(--muted-foreground); stroke-width: 1.5 }
circle.stamped { fill: var(--waymark-yellow); stroke: var(--waymark-blue); stroke-width: 2 }

.pointer { stroke: var(--foreground) }

text {
  fill: var(--foreground);
  font-size: 12.5px;
  text-anchor: middle;
  stroke: var(--land);
  stroke-width: 4;
  stroke-linejoin: round;
  paint-order: stroke;
}
