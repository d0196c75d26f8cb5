2026-12-07T06:22:42Z departed depot
2026-12-07T06:30:51Z pantograph arc
2026-12-07T06:38:12Z pantograph arc
2026-12-07T06:48:04Z pantograph arc
2026-12-07T06:53:18Z horn test
2026-12-07T06:56:08Z pantograph arc
fault: worn carbon strip
