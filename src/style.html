<style>
  text { font-family: "DejaVu Sans Mono", Menlo, Consolas, monospace; fill: #1f2933 }
  .middle { text-anchor: middle }
  .title { font-weight: bold }
  .paper { fill: #fff }
  .floor rect { fill: #fbfaf7 }
  .floor.odd rect { fill: #f3f1eb }
  .floor text { fill: #52606d; font-weight: bold }
  .slab { fill: none; stroke: #c5c0b4; stroke-width: 2 }
  .pipe { fill: none; stroke: #1d6fb8; stroke-width: 2.5; stroke-linecap: round }
  .dot { fill: #1d6fb8 }
  .riser rect { fill: #fff; stroke: #9aa5b1 }
  .riser text, .junction text { fill: #616e7c }
  .valve path, .stuck_valve path { fill: #fff; stroke: #1f2933; stroke-width: 1.5; stroke-linejoin: round }
  .stuck_valve path { fill: #d9c7ee; stroke: #6b2fa8 }
  .stuck_valve text { fill: #6b2fa8 }
  .stuck_valve circle { fill: #f6f0fc; stroke: #6b2fa8; stroke-width: 2; stroke-dasharray: 4 3 }
  .stuck_valve circle ~ text { font-weight: bold }
  .apartment rect { fill: #fff; stroke: #1f2933; stroke-width: 1.2 }
  .supply rect { fill: #1d6fb8 }
  .supply text { fill: #fff; font-weight: bold }
  .pipe.dry { stroke: #e8830c; stroke-dasharray: 5 5 }
  .dot.dry { fill: #e8830c }
  .apartment.dry rect { fill: #ffdf9e; stroke: #b45f00; stroke-dasharray: 5 2 }
  .pipe.unvalved { stroke: #c81e1e; stroke-width: 4.5 }
  .dot.unvalved { fill: #c81e1e }
  .pipe.unsupplied { stroke: #9aa5b1; stroke-dasharray: 1 5 }
  .dot.unsupplied { fill: #9aa5b1 }
  .apartment.chosen rect { fill: #c81e1e; stroke: #7a0c0c }
  .apartment.chosen text { fill: #fff; font-weight: bold }
  .valve.chosen circle { fill: #ffe3e3; stroke: #c81e1e; stroke-width: 2 }
  .valve.chosen path { fill: #c81e1e; stroke: #7a0c0c }
  .valve.chosen text { fill: #c81e1e; font-weight: bold }
  #notice rect { fill: #fff7f5; stroke: #c81e1e; stroke-width: 1.5 }
  #notice .title { fill: #a61212 }
</style>
