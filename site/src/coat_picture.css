.coat { display: block; width: 100%; stroke-linecap: round; stroke-linejoin: round }
.hook { fill: none; stroke: #8d8273; stroke-width: 4 }
.cloth { fill: currentColor; stroke: color-mix(in oklab, currentColor, #20140a 55%); stroke-width: 2.5 }
.lining { fill: color-mix(in oklab, currentColor, #20140a 60%) }
.shade { fill: #20140a; opacity: .14 }
.stitches { fill: none; stroke: #fff7e6; stroke-width: 1.5; stroke-dasharray: 4 6; opacity: .6 }
.cord { fill: none; stroke: #4a3320; stroke-width: 2.5 }
.toggle { fill: #f0dfbd; stroke: #4a3320; stroke-width: 1.5 }
