{
  "name": "La Esperanza, lote 4",
  "boundary": [[0, 0], [520, 140], [610, 330], [540, 590], [300, 525], [265, 640], [-70, 500], [-95, 355]],
  "refill": [250, 55],
  "ponds": [
    {"name": "Laguna", "points": [[110, 270], [160, 245], [225, 262], [250, 310], [222, 352], [170, 340], [135, 362], [98, 325]]},
    {"name": "Bajo", "points": [[430, 440], [475, 432], [492, 468], [450, 490]], "may_fly_over": true}
  ],
  "trees": [
    {"name": "Ombú", "points": [[405, 270]], "radius_m": 12},
    {"points": [[90, 130]], "radius_m": 7},
    {"name": "Cortina", "points": [[20, 455], [150, 490]], "radius_m": 6}
  ],
  "off_limits": [
    {"name": "Casa", "points": [[400, 85], [490, 110], [472, 178], [382, 153]]}
  ],
  "clearance_m": 5,
  "spread_width_m": 8,
  "seed_rate_kg_per_ha": 25,
  "hopper_kg": 40,
  "range_m": 4000
}
