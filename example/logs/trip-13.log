2026-12-13T07:41:01Z departed depot
2026-12-13T07:55:13Z pantograph arc
2026-12-13T07:59:35Z line voltage dip
2026-12-13T08:03:29Z pantograph arc
2026-12-13T08:12:49Z axle sensor timeout
2026-12-13T08:21:43Z pantograph arc
fault: worn carbon strip
