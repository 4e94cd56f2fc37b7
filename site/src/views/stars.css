/* An outline takes the color of the text around it, so it's as easy to see as that is. */
.stars { display: inline-flex; justify-content: center }
.stars :global(svg) { width: 1em; height: 1em; stroke-width: 2.25 }
.earned { color: var(--earned-star, var(--gold)) }

@media (prefers-reduced-motion: no-preference) {
  .earned { animation: pop 0.4s backwards cubic-bezier(0.3, 1.8, 0.6, 1) }
  .earned:nth-child(2) { animation-delay: 0.15s }
  .earned:nth-child(3) { animation-delay: 0.3s }
}

@keyframes pop {
  from { scale: 0 }
}
