2026-12-09T06:54:20Z departed depot
2026-12-09T07:01:38Z line voltage dip
2026-12-09T07:08:51Z pantograph arc
2026-12-09T07:11:07Z axle sensor timeout
2026-12-09T07:19:50Z pantograph arc
2026-12-09T07:31:09Z line voltage dip
2026-12-09T07:38:29Z line voltage dip
2026-12-09T07:40:02Z pantograph arc
fault: iced wire
