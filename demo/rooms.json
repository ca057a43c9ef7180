[
  {"hotel": "H100", "room": "Sea Loft", "atlas": ["Loft with Sea View"], "borealis": ["Ocean Loft"]}
]
