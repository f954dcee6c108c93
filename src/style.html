<style>
text { font: 12px Helvetica, Arial, sans-serif; fill: #1f2933 }
polyline { fill: none }
.paper { fill: #fff }
.centered { text-anchor: middle }
.flush-right { text-anchor: end }
.strong { font-weight: bold }
.muted { fill: #616e7c }
</style>
