.printout { display: block; width: 100%; height: auto; user-select: none }
.line { fill: #1c2422; font: bold 9px var(--font-mono); white-space: pre }
.faint .line { fill: #7c9186 }
.misplaced { fill: var(--red) }
.caption { fill: #4e6359; font: bold 12px var(--font-mono); text-anchor: middle }
.sprockets { stroke: var(--desk); stroke-width: 7; stroke-dasharray: 0 24; stroke-linecap: round }
