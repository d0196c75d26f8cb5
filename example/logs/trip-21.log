2026-12-21T07:09:19Z departed depot
2026-12-21T07:14:02Z pantograph arc
2026-12-21T07:26:27Z line voltage dip
2026-12-21T07:35:52Z pantograph arc
2026-12-21T07:40:47Z line voltage dip
2026-12-21T07:50:49Z pantograph arc
2026-12-21T07:54:46Z line voltage dip
fault: iced wire
