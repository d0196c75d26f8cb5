2026-12-20T06:33:55Z departed depot
2026-12-20T06:37:40Z door sensor timeout
2026-12-20T06:42:53Z station stop
2026-12-20T06:44:06Z door sensor timeout
2026-12-20T06:57:46Z door reopened
2026-12-20T06:59:56Z line voltage dip
2026-12-20T07:09:05Z door reopened
fault: door jam
