{
  "name": "arm",
  "base": "stand",
  "parts": [
    {"name": "stand", "mass_mg": 900000, "inertia_kg_mm2": {"xx": 800, "yy": 800, "zz": 1500}},
    {"name": "boom", "mass_mg": 120000, "position_mm": [0, 0, 80], "center_mm": [100, 0, 0],
     "inertia_kg_mm2": {"xx": 8, "yy": 400, "zz": 400}},
    {"name": "hook", "mass_mg": 15000, "position_mm": [200, 0, 70]}
  ],
  "connections": [
    {"name": "screw", "type": "fixed", "parts": ["boom", "hook"]},
    {"name": "shoulder", "type": "hinge", "parts": ["stand", "boom"], "point_mm": [0, 0, 80],
     "axis": [0, 1, 0], "motor": {"torque_nm": 1.5, "speed_deg_s": 180}}
  ]
}
