<style>
text { font: 12px Helvetica, Arial, sans-serif; fill: #1f2933 }
polyline { fill: none }
.paper { fill: #fff }
.title { font-size: 24px; font-weight: bold }
.heading { font-size: 15px; font-weight: bold }
.prose { font-size: 14px }
.centered { text-anchor: middle }
.flush-right { text-anchor: end }
.strong { font-weight: bold }
.muted { fill: #616e7c }
.grid { stroke: #eceff3 }
.frame { fill: none; stroke: #b8c1cc }
.inspector-tier { fill: none; stroke: #dde2e8 }
.part-tier { fill: #e9edf2 }
.part-name { font-weight: bold }
.overall-average { stroke: #7b8794; stroke-dasharray: 2 4 }
.part-average { stroke: #aab4c0; stroke-width: 2.5 }
.cell-average { stroke: #1f2933; stroke-width: 1.6 }
.link { stroke: #1f2933 }
.range { opacity: 0.16; rx: 3.5px }
.reading { stroke: #fff; stroke-width: 0.7 }
.color-0 { fill: #0072b2 }
.color-1 { fill: #009e73 }
.color-2 { fill: #b5478f }
.color-3 { fill: #8c6d1f }
.color-4 { fill: #5b4bc4 }
.color-5 { fill: #1b9fc4 }
.track { fill: #f1f4f7 }
.bar { fill: #d9822b }
.bar.parts { fill: #486581 }
.wash { opacity: 0.08 }
.acceptable { fill: #1b7a43 }
.marginal { fill: #9a6200 }
.unacceptable, .too_coarse { fill: #b42318 }
.incomplete { fill: #486581 }
.struggle { fill: #c2410c }
.shade { opacity: 0.12 }
.flag { fill: #fff; font-weight: bold }
</style>
