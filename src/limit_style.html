<style>
.limit { stroke: #b42318; stroke-width: 1.3; stroke-dasharray: 8 3; pointer-events: none }
.limit-label { fill: #b42318; font-weight: bold }
</style>
