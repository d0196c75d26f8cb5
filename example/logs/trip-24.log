2026-12-24T07:09:56Z departed depot
2026-12-24T07:11:31Z line voltage dip
2026-12-24T07:13:56Z pantograph arc
2026-12-24T07:27:53Z pantograph arc
2026-12-24T07:32:17Z door reopened
2026-12-24T07:34:34Z pantograph arc
2026-12-24T07:36:30Z line voltage dip
2026-12-24T07:41:31Z line voltage dip
fault: iced wire
