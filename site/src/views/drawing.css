.drawing { display: block; width: 100%; height: auto; }

.sky { fill: light-dark(#dcecf3, #1c2740); transition: fill 0.5s; }
.raining .sky { fill: light-dark(#aebdc9, #1b222d); }
.sun { fill: light-dark(#f7c851, #e8e4d2); }
.mountain { fill: light-dark(#b9cddd, #2a3754); }
.raining .mountain { fill: light-dark(#9bacbb, #252e3c); }
.hills { fill: light-dark(#bdd3a3, #243a30); }
.trunk { fill: none; stroke: #6b4b34; stroke-width: 4; stroke-linecap: round; }
.crown { fill: light-dark(#5f8a48, #35573a); }
.soil { fill: light-dark(#973f1f, #5d2a17); }
.grass { fill: light-dark(#6f9a4d, #3c5f35); }

.outline { fill: light-dark(#fff5, #fff1); stroke: light-dark(#4d6a80, #8ba3bb); stroke-dasharray: 4 4; }
.slab { fill: #77726c; }
.wall { fill: #b3a898; transition: fill 0.5s; }
.wall.plastered { fill: #d5d0c6; }
.wall.plastered.painted { fill: #f7e3b5; }
.joints { fill: none; stroke: #857b6d; stroke-width: 0.8; }
.gap { fill: #3b322c; transition: fill 0.5s; }
.door { fill: #1f6a72; }
.glass { fill: #a9cddd; }
.lived-in .glass { fill: #ffcf4d; filter: drop-shadow(0 0 5px #ffcf4d); }
.bars { fill: none; stroke: #33302d; stroke-width: 1.8; }
.roof { fill: #9d2f28; }
.rib { stroke: #751f1b; }
.flue { fill: #4a4643; }
.smoke { fill: none; stroke: #fffc; stroke-width: 5; stroke-linecap: round; }
.hut { fill: #9aa5ab; }

text { fill: white; text-anchor: middle; }
.room-name { font-size: 11px; font-weight: 600; }
.room-status { font-size: 10.5px; fill: #ffe2cf; }

.rain { stroke: light-dark(#fffb, #9cc4e488); stroke-width: 1.3; stroke-dasharray: 11 29; }

@media (prefers-reduced-motion: no-preference) {
  .rises { animation: rise 0.5s ease-out; }
  .drops { animation: drop 0.7s ease-out; }
  .rain { animation: pour 0.35s linear 40; }
}

@keyframes rise { from { transform: scaleY(0); } }
@keyframes drop { from, 40% { transform: translateY(-24px); opacity: 0; } }
@keyframes pour { to { stroke-dashoffset: -40; } }
