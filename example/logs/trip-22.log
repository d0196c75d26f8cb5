2026-12-22T07:31:24Z departed depot
2026-12-22T07:37:04Z station stop
2026-12-22T07:50:56Z pantograph arc
2026-12-22T07:53:31Z pantograph arc
2026-12-22T08:07:16Z axle sensor timeout
2026-12-22T08:10:24Z pantograph arc
fault: worn carbon strip
