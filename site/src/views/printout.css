.printout { display: block; width: 100%; height: auto; user-select: none }
.line { fill: #1c2422; font: bold 9px var(--font-mono); white-space: pre }
.faint .line { fill: #62786d }
.misplaced { fill: var(--red) }
.caption { fill: #4e6359; font: bold 12px var(--font-mono); text-anchor: middle }
.sprockets { stroke: var(--desk); stroke-width: 7; stroke-dasharray: 0 24; stroke-linecap: round }

.stamp { color: var(--red); rotate: -4deg; transform-origin: 135px 36px }
.stamp.passed { color: #1c7f4b }
.stamp rect { fill: #f7f6ec; stroke: currentColor; stroke-width: 4 }
.stamp text { fill: currentColor; font: bold 31px var(--font-mono); text-anchor: middle }

@media (prefers-reduced-motion: no-preference) {
  .stamp { animation: thump 0.25s ease-in }
}

@keyframes thump {
  from { scale: 1.5; opacity: 0 }
}
