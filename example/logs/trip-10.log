2026-12-10T07:13:15Z departed depot
2026-12-10T07:15:28Z pantograph arc
2026-12-10T07:22:10Z pantograph arc
2026-12-10T07:33:08Z axle sensor timeout
2026-12-10T07:34:04Z line voltage dip
2026-12-10T07:35:46Z pantograph arc
fault: worn carbon strip
