.rules { display: grid; gap: 0.6rem; padding-top: 1rem; border-top: 1px solid var(--border) }
h3 { margin: 0; font-size: 0.85rem }
ul { margin: 0; padding-left: 1.1rem; line-height: 1.35 }
li { margin: 0 0 0.2rem }

svg { width: 100%; max-width: 19rem; height: auto; justify-self: center }
text { fill: var(--muted-foreground); font-size: 10px; text-anchor: middle }
.height { fill: white; font-size: 20px; font-weight: 700 }
.square { fill: #e8d3ab; stroke: #c3b190 }
.shaft { fill: rgb(31 127 140 / 0.34); stroke: #1f7f8c; stroke-width: 1.5 }
.base { fill: #1f7f8c }
.brick { fill: #b9553a; stroke: #fffaf0 }

.controls { background: var(--paper) }
header { display: flex; align-items: center; justify-content: space-between }
p { margin: 0.75rem 0 }
