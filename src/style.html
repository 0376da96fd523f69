<style>
svg { font-family: Helvetica, Arial, sans-serif; font-size: 13px; color: #22282e }
text { fill: currentColor }
line, polyline { fill: none; stroke: currentColor; stroke-linejoin: round }
.paper { fill: #ffffff }
.panel { fill: #f8f8f5 }
.rule { color: #c4c8c4 }
.grid { color: #e2e3dd }
.quiet { color: #5d666e }
.small { font-size: 12px }
.heading { font-size: 14px; font-weight: bold }
.headline { font-size: 27px; font-weight: bold }
.subhead { font-size: 16px; font-weight: bold }
.middle { text-anchor: middle }
.end { text-anchor: end }
.strip { fill: #22282e; fill-opacity: 0.7; stroke: #ffffff; stroke-width: 0.8 }
.hump { color: #0068a8 }
.line_plateau { color: #c85200 }
.curve_plateau { color: #00805c }
.apply { color: #3d1a78; font-weight: bold }
.usual { color: #a8106a }
.tint0 { color: #55626c }
.tint1 { color: #96601e }
.tint2 { color: #1f7a94 }
.tint3 { color: #66740c }
.curve { stroke-width: 2.4; stroke-linecap: round }
.curve.line_plateau { stroke-dasharray: 9 6 }
.curve.curve_plateau { stroke-dasharray: 2 5 }
.curve.worse { stroke-width: 1.3; opacity: 0.45 }
.shade { fill: #f2c230; fill-opacity: 0.24 }
.band { stroke-width: 7 }
.drop { stroke-width: 1 }
.peak { fill: currentColor; stroke: #ffffff; stroke-width: 1.5 }
.curve.apply { stroke-width: 4.5 }
.shade.apply { fill: #6a3fc0; fill-opacity: 0.3 }
.band.apply { stroke-width: 13 }
.drop.apply { stroke-width: 2.4 }
.peak.apply { stroke: currentColor; stroke-width: 6 }
.drop.usual { stroke-width: 1.6; stroke-dasharray: 5 3 }
.curve.trial { stroke-width: 1.3 }
.leader { stroke-width: 1; stroke-dasharray: 1 2 }
.bold { font-weight: bold }
.today { fill: #eeeee8 }
.edge { stroke-dasharray: 2 3 }
.card { fill: none; stroke: currentColor; stroke-width: 1.2 }
.card.worse { fill: #f8f8f5; stroke: #e2e3dd }
.answer { font-size: 21px; font-weight: bold }
.caution { color: #a3261b }
</style>
