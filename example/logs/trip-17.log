2026-12-17T07:49:08Z departed depot
2026-12-17T08:02:01Z axle sensor timeout
2026-12-17T08:13:36Z door reopened
2026-12-17T08:15:51Z door sensor timeout
2026-12-17T08:25:20Z door sensor timeout
2026-12-17T08:38:37Z horn test
fault: door jam
