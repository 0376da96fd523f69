<style>
.setting { color: #000000 }
.ring.setting { fill: none; stroke: currentColor; stroke-width: 2.2 }
</style>
