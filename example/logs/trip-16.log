2026-12-16T06:03:45Z departed depot
2026-12-16T06:06:49Z station stop
2026-12-16T06:17:23Z pantograph arc
2026-12-16T06:25:49Z pantograph arc
2026-12-16T06:40:04Z pantograph arc
fault: worn carbon strip
