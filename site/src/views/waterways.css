svg {
  position: absolute;
  top: 0;
  left: var(--margin);
  width: var(--fitted);
  overflow: visible;
  fill: none;
}

/* Squeezing the drawing leaves the water as wide as it was. */
path { vector-effect: non-scaling-stroke }
.bed { stroke: var(--dry); stroke-linecap: round }
.stream { stroke: var(--water); stroke-linecap: round; transition: stroke-width 0.3s }

.ripple {
  stroke: #fff;
  stroke-width: 1.2;
  stroke-linecap: round;
  stroke-dasharray: 3 13;
  opacity: 0.55;
  animation: flow 1.4s linear 8;
}

.route { stroke: var(--highlight); stroke-width: 3; stroke-linecap: round }
@keyframes flow { to { stroke-dashoffset: -16 } }

@media (prefers-reduced-motion: reduce) {
  .ripple { display: none }
  .stream { transition: none }
}
