.mark-icon { flex: none; width: var(--mark-size, 2.75rem); height: var(--mark-size, 2.75rem); border-radius: 28%; background: #d9c39b; stroke-linecap: round; stroke-linejoin: round }
.wash { fill: currentColor; opacity: .72 }
.solid { fill: currentColor; stroke: #2c1d10; stroke-width: 1.5 }
.plaid { stroke: #b3a58f; stroke-width: 4; stroke-linecap: butt; opacity: .4 }
.thread { fill: none; stroke: #2c1d10; stroke-width: 1.6 }
.soot { fill: #2c1d10; opacity: .35 }
.char { fill: currentColor; stroke: #24170c; stroke-width: 6 }
.yarn { stroke: currentColor; stroke-width: 3 }
.star { fill: #fff7e6; stroke: #2c1d10 }
.tag { fill: #fffdf8; stroke: #2c1d10; stroke-width: 1.2 }
.ring { fill: #fffdf880; stroke: #9c3d2e; stroke-width: 3 }
text { fill: #2c1d10; font-size: 12px; font-weight: 700; text-anchor: middle; dominant-baseline: central }
