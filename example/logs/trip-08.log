2026-12-08T06:20:39Z departed depot
2026-12-08T06:25:06Z pantograph arc
2026-12-08T06:36:50Z door reopened
2026-12-08T06:41:18Z door sensor timeout
2026-12-08T06:42:00Z door reopened
2026-12-08T06:50:46Z door sensor timeout
fault: door jam
