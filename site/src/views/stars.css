.stars { color: #53706e; text-align: center; white-space: nowrap }
.earned { display: inline-block; color: var(--gold) }

@media (prefers-reduced-motion: no-preference) {
  .earned { animation: pop 0.4s backwards cubic-bezier(0.3, 1.8, 0.6, 1) }
  .earned:nth-child(2) { animation-delay: 0.15s }
  .earned:nth-child(3) { animation-delay: 0.3s }
}

@keyframes pop {
  from { scale: 0 }
}
