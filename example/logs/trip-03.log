2026-12-03T07:07:46Z departed depot
2026-12-03T07:19:52Z pantograph arc
2026-12-03T07:29:26Z line voltage dip
2026-12-03T07:37:13Z pantograph arc
2026-12-03T07:50:58Z horn test
2026-12-03T07:56:49Z axle sensor timeout
2026-12-03T08:05:15Z line voltage dip
2026-12-03T08:15:44Z pantograph arc
fault: iced wire
