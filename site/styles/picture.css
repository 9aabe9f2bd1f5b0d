/* The drawings. Lengths here are millimeters of the scene, and not pixels. */
.picture, .overhead {
  --wall: #fbf6ec;
  --floor: #ebdfc9;
  --partition: #dfe8df;
  --ink: #2f3437;
  --metal: #1f6f6b;
  --rubber: #33393d;
  --steel: #9aa5a8;
  --shoe: #5a4034;
  --skin: #dfa987;
  --cardigan: #a86a96;
  --sleeve: #925681;
  --trousers: #566f9b;
}

.picture {
  display: block;
  width: 100%;
  background: var(--wall);
  stroke-linecap: round;
  stroke-linejoin: round;
  print-color-adjust: exact;

  .floor { fill: var(--floor) }

  .tube { fill: none; stroke: var(--metal); stroke-width: 24 }
  .fork { fill: none; stroke: var(--steel); stroke-width: 16 }
  .grip { stroke: var(--rubber); stroke-width: 34 }
  .padding, .plate { fill: var(--rubber) }
  .cushion { fill: #f0b43c }
  .tire { fill: none; stroke: var(--rubber); stroke-width: 22 }
  .tire.small { fill: var(--wall); stroke-width: 24 }
  .tire.edge { stroke-width: 32 }
  .rim { fill: none; stroke: var(--steel); stroke-width: 13 }
  .spoke { stroke: var(--steel); stroke-width: 2.5 }
  .hub { fill: var(--steel) }

  .skin { fill: var(--skin) }
  .ear { fill: var(--skin); filter: brightness(0.9) }
  .hair { fill: #cfcdd2 }
  .face { fill: none; stroke: #5b4640; stroke-width: 5 }
  .eye { fill: #3d302c }
  .cardigan { fill: var(--cardigan) }
  .placket { stroke: #f6e7d2; stroke-width: 15; stroke-dasharray: 0 75 }
  .trousers { fill: var(--trousers) }
  .trousers.far { filter: brightness(0.82) }
  .shoe { fill: var(--shoe) }
  .limb { fill: none }
  .thigh { stroke: var(--trousers) }
  .neck { stroke: var(--skin); stroke-width: 78 }
  .wrist { stroke: var(--skin); stroke-width: 48 }
  .sleeve { stroke: var(--sleeve); stroke-width: 76 }

  .wood { fill: #cfa068 }
  .wood.dark { fill: #b07f49 }
  .wood.apron { opacity: 0.85 }
  .partition { fill: var(--partition) }
  .skirting { fill: var(--steel); opacity: 0.35 }
  .linen { fill: #fffdf8 }
  .blanket { fill: #8fb8ae }
  .china { fill: #7fa6c9 }
  .stem { fill: none; stroke: #5d9463; stroke-width: 9 }
  .petal { fill: #ee8f6b }
  .clearance { fill: var(--metal); opacity: 0.25 }

  .mark {
    color: var(--ink);
    font-size: 54px;

    &[data-status] { color: var(--status) }
    path { fill: none; stroke: currentColor; stroke-width: 7 }
    .ring { fill: currentColor; fill-opacity: 0.14; stroke: currentColor; stroke-width: 5 }
    .halo { stroke: var(--wall); stroke-width: 15; opacity: 0.8 }
    .level { stroke-width: 3; stroke-dasharray: 4 14; opacity: 0.75 }
    text { fill: currentColor; text-anchor: middle }
    .figure { font-weight: 700 }
    .caption { font-size: 0.8em }
  }

  /* The chair fades, to show the tape on the body. */
  &.measuring :is(.side-view, .front-view) > :not(.sitter) { opacity: 0.22 }
  &.measuring .span { stroke-width: 11 }
  &.measuring .halo { stroke-width: 24; opacity: 1 }

  /* Whatever is partly guessed loses its color. */
  &.guessed-body .sitter { --skin: #cfcfcc; --cardigan: #b4b4b2; --sleeve: #a2a2a0; --trousers: #949492; --shoe: #787876 }
  &.guessed-furniture .furniture, .guessed { filter: grayscale(1); opacity: 0.55 }
}

.overhead {
  display: grid;
  grid-template: auto minmax(0, 1fr) / 100%;
  margin: 0;
  background: var(--wall);
  print-color-adjust: exact;

  figcaption { margin: 0; padding-inline: 0.75rem; color: var(--ink); font-size: 0.85rem; font-weight: 600 }
}

/* A plan's scale follows its corridor, so the widths of its lines are in pixels. */
.picture.plan {
  .partition, .swing, .needed, .mark * { vector-effect: non-scaling-stroke }
  .partition { stroke: var(--steel); stroke-width: 1.5 }
  .swing { fill: currentColor; fill-opacity: 0.16; stroke: currentColor; stroke-width: 1.25 }
  .swing-front { color: var(--metal) }
  .swing-back { color: var(--cardigan) }
  .needed { stroke: var(--status); stroke-width: 1.5; stroke-dasharray: 6 5 }
  .shortfall { fill: var(--status); opacity: 0.35 }
  .helper { --cardigan: #5d9463; --sleeve: #4c7f52 }

  .mark {
    font-size: inherit;

    .span, .ring { stroke-width: 1.5 }
    .halo { stroke-width: 3.5 }
    .level { stroke-width: 1; stroke-dasharray: 1 3 }
  }
}

@media screen and (prefers-color-scheme: dark) {
  .picture, .overhead {
    --wall: #3a3e41;
    --floor: #27292b;
    --partition: #2f3a38;
    --ink: #ece7dd;
    --metal: #4fb0a8;
    --rubber: #0e0f10;
    --steel: #879294;
    --shoe: #96705c;
  }
}

/* The figure eases into its new place, which shows what a change has moved. */
@media (prefers-reduced-motion: no-preference) {
  .drawing :is(.side-view, .front-view) * {
    transition: 0.25s ease-out;
    transition-property: d, x, y, cx, cy, r, width, height, transform, opacity;
  }
}
