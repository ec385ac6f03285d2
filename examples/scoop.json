{
  "name": "scoop",
  "base": "chassis",
  "parts": [
    {"name": "chassis", "mass_mg": 2400000, "center_mm": [0, 0, 20],
     "inertia_kg_mm2": {"xx": 8320, "yy": 18320, "zz": 26000}},
    {"name": "servo", "mass_mg": 55000, "position_mm": [100, -30, 60]},
    {"name": "crank", "mass_mg": 42000, "position_mm": [100, 0, 60], "rotation_deg": [0, -45, 0],
     "center_mm": [70.7, 0, 0], "inertia_kg_mm2": {"xx": 2, "yy": 71, "zz": 71}},
    {"name": "rocker", "mass_mg": 38000, "position_mm": [100, 0, 110], "rotation_deg": [0, -45, 0],
     "center_mm": [70.7, 0, 0], "inertia_kg_mm2": {"xx": 2, "yy": 64, "zz": 64}},
    {"name": "bucket", "mass_mg": 180000, "position_mm": [200, 0, 160], "center_mm": [40, 0, 15],
     "inertia_kg_mm2": {"xx": 310, "yy": 190, "zz": 420, "xz": -25}},
    {"name": "tooth", "mass_mg": 6500, "position_mm": [290, 0, 160]},
    {"name": "lid", "mass_mg": 30000, "position_mm": [200, 0, 220], "center_mm": [40, 0, 0],
     "inertia_kg_mm2": {"xx": 36, "yy": 16, "zz": 52}},
    {"name": "mast", "mass_mg": 90000, "position_mm": [-120, 0, 40], "center_mm": [0, 0, 100],
     "inertia_kg_mm2": {"xx": 300, "yy": 300, "zz": 5}},
    {"name": "brace", "mass_mg": 25000, "position_mm": [-80, 0, 100]}
  ],
  "connections": [
    {"name": "servo_screws", "type": "fixed", "parts": ["chassis", "servo"]},
    {"name": "tooth_rivet", "type": "fixed", "parts": ["bucket", "tooth"]},
    {"name": "lift", "type": "hinge", "parts": ["servo", "crank"],
     "point_mm": [100, 0, 60], "axis": [0, 1, 0], "limits_deg": [-30, 90],
     "motor": {"torque_nm": 1.1, "speed_deg_s": 300}},
    {"name": "crank_pin", "type": "hinge", "parts": ["crank", "bucket"],
     "point_mm": [200, 0, 160], "axis": [0, 1, 0]},
    {"name": "rocker_pivot", "type": "hinge", "parts": ["chassis", "rocker"],
     "point_mm": [100, 0, 110], "axis": [0, 1, 0]},
    {"name": "rocker_pin", "type": "hinge", "parts": ["rocker", "bucket"],
     "point_mm": [200, 0, 210], "axis": [0, 1, 0]},
    {"name": "lid_left", "type": "hinge", "parts": ["bucket", "lid"],
     "point_mm": [200, 50, 220], "axis": [0, 1, 0], "limits_deg": [-100, 0]},
    {"name": "lid_right", "type": "hinge", "parts": ["bucket", "lid"],
     "point_mm": [200, -50, 220], "axis": [0, 1, 0]},
    {"name": "mast_foot", "type": "hinge", "parts": ["chassis", "mast"],
     "point_mm": [-120, 0, 40], "axis": [0, 1, 0]},
    {"name": "brace_foot", "type": "hinge", "parts": ["chassis", "brace"],
     "point_mm": [-40, 0, 40], "axis": [0, 1, 0]},
    {"name": "brace_top", "type": "hinge", "parts": ["brace", "mast"],
     "point_mm": [-120, 0, 160], "axis": [0, 1, 0]}
  ]
}
