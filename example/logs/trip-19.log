2026-12-19T07:59:10Z departed depot
2026-12-19T08:07:10Z line voltage dip
2026-12-19T08:20:55Z pantograph arc
2026-12-19T08:24:32Z pantograph arc
2026-12-19T08:35:25Z pantograph arc
2026-12-19T08:35:59Z horn test
fault: worn carbon strip
