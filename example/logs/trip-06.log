2026-12-06T07:31:17Z departed depot
2026-12-06T07:37:42Z pantograph arc
2026-12-06T07:38:35Z pantograph arc
2026-12-06T07:46:57Z pantograph arc
2026-12-06T07:53:30Z line voltage dip
2026-12-06T07:56:52Z line voltage dip
2026-12-06T08:07:47Z line voltage dip
fault: iced wire
