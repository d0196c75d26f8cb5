2026-12-01T07:09:16Z departed depot
2026-12-01T07:13:25Z pantograph arc
2026-12-01T07:14:33Z line voltage dip
2026-12-01T07:16:31Z station stop
2026-12-01T07:24:25Z pantograph arc
2026-12-01T07:32:03Z pantograph arc
fault: worn carbon strip
