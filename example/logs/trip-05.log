2026-12-05T07:21:09Z departed depot
2026-12-05T07:30:07Z door reopened
2026-12-05T07:40:30Z door reopened
2026-12-05T07:54:36Z door sensor timeout
2026-12-05T08:02:53Z door reopened
2026-12-05T08:04:33Z pantograph arc
2026-12-05T08:19:23Z door sensor timeout
fault: door jam
