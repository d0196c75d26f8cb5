2026-12-23T07:31:10Z departed depot
2026-12-23T07:45:52Z door reopened
2026-12-23T07:50:11Z door reopened
2026-12-23T07:53:26Z door sensor timeout
2026-12-23T08:05:59Z door reopened
2026-12-23T08:13:50Z door sensor timeout
2026-12-23T08:23:07Z horn test
fault: door jam
