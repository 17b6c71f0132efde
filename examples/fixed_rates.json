{
  "reservoir_level_m": 420,
  "intake_elevation_m": 400,
  "tailwater_level_m": 218,
  "sections": [
    {
      "name": "Headrace", "length_m": 1200, "diameter_m": 3.0, "wave_speed_m_s": 1200,
      "friction_factor": 0.03, "end_elevation_m": 385, "max_pressure_m": 75
    },
    {
      "name": "Penstock", "length_m": 600, "diameter_m": 1.9, "wave_speed_m_s": 1200,
      "friction_factor": 0.012, "end_elevation_m": 230
    },
    {
      "name": "Inlet pipe", "length_m": 80, "diameter_m": 1.5, "wave_speed_m_s": 1000,
      "friction_factor": 0.011, "end_elevation_m": 216
    }
  ],
  "surge_shaft": {
    "after": "Headrace", "area_m2": 8, "throttle_s2_m5": 0.03, "floor_m": 392, "top_m": 445
  },
  "turbine": {
    "diameter_m": 1.05,
    "speed_rpm": 600,
    "inertia_kg_m2": 30000,
    "speed_factors": [0.14, 0.18, 0.21, 0.24, 0.27, 0.3, 0.33, 0.36, 0.39, 0.42],
    "curves": [
      {
        "opening_percent": 10,
        "flow_factors": [0.0254, 0.0249, 0.0245, 0.0242, 0.0236, 0.0225, 0.0210, 0.0190, 0.0165, 0.0136],
        "torque_factors": [0.0208, 0.0170, 0.0138, 0.0103, 0.0066, 0.0026, -0.0017, -0.0063, -0.0112, -0.0163]
      },
      {
        "opening_percent": 25,
        "flow_factors": [0.0624, 0.0613, 0.0604, 0.0595, 0.0580, 0.0554, 0.0516, 0.0467, 0.0406, 0.0334],
        "torque_factors": [0.0532, 0.0447, 0.0375, 0.0296, 0.0212, 0.0120, 0.0023, -0.0081, -0.0192, -0.0309]
      },
      {
        "opening_percent": 40,
        "flow_factors": [0.0984, 0.0965, 0.0951, 0.0937, 0.0914, 0.0873, 0.0813, 0.0736, 0.0640, 0.0526],
        "torque_factors": [0.0869, 0.0742, 0.0634, 0.0518, 0.0391, 0.0254, 0.0108, -0.0048, -0.0214, -0.0390]
      },
      {
        "opening_percent": 55,
        "flow_factors": [0.1332, 0.1306, 0.1287, 0.1268, 0.1237, 0.1181, 0.1101, 0.0996, 0.0866, 0.0712],
        "torque_factors": [0.1198, 0.1035, 0.0898, 0.0748, 0.0586, 0.0411, 0.0223, 0.0022, -0.0191, -0.0417]
      },
      {
        "opening_percent": 70,
        "flow_factors": [0.1668, 0.1636, 0.1612, 0.1588, 0.1549, 0.1479, 0.1378, 0.1247, 0.1085, 0.0892],
        "torque_factors": [0.1497, 0.1307, 0.1147, 0.0971, 0.0781, 0.0575, 0.0353, 0.0117, -0.0135, -0.0401]
      },
      {
        "opening_percent": 85,
        "flow_factors": [0.1993, 0.1955, 0.1926, 0.1898, 0.1851, 0.1767, 0.1647, 0.1490, 0.1296, 0.1065],
        "torque_factors": [0.1750, 0.1540, 0.1364, 0.1170, 0.0959, 0.0731, 0.0486, 0.0224, -0.0055, -0.0351]
      },
      {
        "opening_percent": 100,
        "flow_factors": [0.2306, 0.2262, 0.2229, 0.2196, 0.2142, 0.2045, 0.1906, 0.1724, 0.1499, 0.1233],
        "torque_factors": [0.1937, 0.1718, 0.1532, 0.1328, 0.1106, 0.0866, 0.0608, 0.0331, 0.0037, -0.0276]
      }
    ]
  },
  "starting_flows_m3_s": [3, 7, 10],
  "limits": { "max_pressure_m": 270, "min_pressure_m": 2, "max_speed_rpm": 870 },
  "controller": { "tick_ms": 20, "delay_ticks": 10, "closing": "fixed_rates" },
  "sweep": {
    "first_ticks": { "from": 90, "to": 300, "step": 10 },
    "knee_percent": { "from": 10, "to": 60, "step": 10 },
    "second_ticks": { "from": 20, "to": 365, "step": 15 }
  }
}
