2026-12-04T07:59:29Z departed depot
2026-12-04T08:05:50Z pantograph arc
2026-12-04T08:18:46Z pantograph arc
2026-12-04T08:26:55Z horn test
2026-12-04T08:32:19Z pantograph arc
2026-12-04T08:43:12Z station stop
fault: worn carbon strip
