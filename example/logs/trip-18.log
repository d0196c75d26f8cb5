2026-12-18T07:53:53Z departed depot
2026-12-18T07:56:37Z pantograph arc
2026-12-18T07:58:09Z line voltage dip
2026-12-18T08:11:16Z line voltage dip
2026-12-18T08:17:48Z line voltage dip
2026-12-18T08:26:07Z axle sensor timeout
2026-12-18T08:37:55Z pantograph arc
fault: iced wire
