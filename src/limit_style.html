<style>
.limit { stroke: #b42318; stroke-width: 1.3; stroke-dasharray: 8 3; pointer-events: none }
.limit-label { fill: #b42318; font-weight: bold }
.margin { fill: #d9a400; opacity: 0.18 }
.call-tier { fill: none; stroke: #b8c1cc }
.call-name { font-weight: bold }
.good { fill: #1b7a43 }
.in_doubt { fill: #9a6200 }
.too_low, .too_high { fill: #b42318 }
</style>
