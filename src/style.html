<style>
text { font: 12px Helvetica, Arial, sans-serif; fill: #1f2933 }
polyline { fill: none }
.paper { fill: #fff }
.centered { text-anchor: middle }
.flush-right { text-anchor: end }
.strong { font-weight: bold }
.muted { fill: #616e7c }
.grid { stroke: #eceff3 }
.frame { fill: none; stroke: #b8c1cc }
.inspector-tier { fill: none; stroke: #dde2e8 }
.part-tier { fill: #e9edf2 }
.part-name { font-weight: bold }
.overall-average { stroke: #7b8794; stroke-dasharray: 2 4 }
.part-average { stroke: #aab4c0; stroke-width: 2.5 }
.cell-average { stroke: #1f2933; stroke-width: 1.6 }
.link { stroke: #1f2933 }
.range { opacity: 0.16; rx: 3.5px }
.reading { stroke: #fff; stroke-width: 0.7 }
.color-0 { fill: #0072b2 }
.color-1 { fill: #009e73 }
.color-2 { fill: #b5478f }
.color-3 { fill: #8c6d1f }
.color-4 { fill: #5b4bc4 }
.color-5 { fill: #1b9fc4 }
</style>
