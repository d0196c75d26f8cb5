2026-12-12T07:27:46Z departed depot
2026-12-12T07:29:49Z line voltage dip
2026-12-12T07:42:11Z axle sensor timeout
2026-12-12T07:57:06Z pantograph arc
2026-12-12T08:02:03Z pantograph arc
2026-12-12T08:11:23Z line voltage dip
2026-12-12T08:18:08Z pantograph arc
fault: iced wire
