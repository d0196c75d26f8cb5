2026-12-11T07:06:03Z departed depot
2026-12-11T07:11:52Z axle sensor timeout
2026-12-11T07:13:49Z door reopened
2026-12-11T07:16:46Z door sensor timeout
2026-12-11T07:19:00Z door reopened
2026-12-11T07:32:17Z door reopened
2026-12-11T07:38:37Z door sensor timeout
fault: door jam
