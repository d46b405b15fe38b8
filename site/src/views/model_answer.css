.construction { color-scheme: light }
.construction path, circle { fill: none; stroke: currentColor; stroke-width: 26; stroke-linecap: round; stroke-linejoin: round }
.position_line, .water_track { color: light-dark(#a85a00, #f0ac5c) }
.ground_track, .found { color: light-dark(#232c33, #dfe5e9) }
.tide { color: light-dark(#1668b8, #7fbcf5) }
.legend { display: flex; flex-wrap: wrap; gap: 4px 18px; font-weight: 600 }
.legend b { font-size: 20px; line-height: 1 }
h3 { margin-bottom: 6px }
