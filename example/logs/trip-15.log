2026-12-15T07:05:16Z departed depot
2026-12-15T07:08:48Z line voltage dip
2026-12-15T07:16:42Z line voltage dip
2026-12-15T07:30:40Z pantograph arc
2026-12-15T07:42:01Z pantograph arc
2026-12-15T07:48:11Z pantograph arc
2026-12-15T07:50:09Z axle sensor timeout
fault: iced wire
