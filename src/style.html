<style>
text { font-family: Georgia, 'Liberation Serif', serif; fill: #22303f }
.paper { fill: #fdfaf2 }
.band { fill: #f1eadb }
.title { font-size: 25px; text-anchor: middle }
.caption { font-size: 20px }
.heading, .count { font-size: 15px; fill: #6b6252 }
.heading { font-style: italic }
.number { font-size: 26px; fill: #1d4e89 }
.number, .count, .label { text-anchor: middle }
.label { font-size: 19px; font-style: italic; fill: currentColor }
.label { stroke: #fdfaf2; stroke-width: 4; stroke-linejoin: round; paint-order: stroke }
.pointer { stroke: #6b6252; stroke-width: 1; stroke-dasharray: 2 2 }
.kept { color: #1d4e89; stroke-width: 2.4 }
.helper { color: #b3552d; stroke-width: 1.5 }
.ink, .glow { fill: none; stroke-linecap: round }
.ink { stroke: currentColor }
.dot { fill: currentColor; stroke: #fdfaf2; stroke-width: 1.5 }
.glow { stroke: #ffd34d; stroke-width: 10 }
.fault text { fill: #b3261e }
#compass, #ruler { stroke: #3c4650; stroke-width: .8; stroke-linejoin: round }
.leg { fill: #b9c3cc; fill-opacity: .88 }
.steel { fill: #dde3e8 }
.brass { fill: #d2a94e }
.dark { fill: #343d46 }
.wood { fill: #f0d5a8 }
.paint { fill: #2f9e7d }
.eraser { fill: #eb9c9c }
.ruler { fill: #8fc7e0; fill-opacity: .33; stroke: #5b93ad }
.bevel { fill: none; stroke: #5b93ad; stroke-opacity: .6 }
</style>
