time,event,repair,block,disk,source
2026-12-09T02:11:00Z,queued,r1,photos,,
2026-12-09T02:11:00Z,queued,r2,mail,,
2026-12-09T02:11:00Z,queued,r3,billing,,
2026-12-09T02:12:00Z,started,r1,photos,a3,b2
2026-12-09T02:51:00Z,queued,r4,billing,,
2026-12-09T03:00:00Z,finished,r1,,,
2026-12-09T03:00:00Z,started,r2,mail,b3,a2
2026-12-09T03:45:00Z,finished,r2,,,
2026-12-09T03:45:00Z,started,r3,billing,a2,c1
2026-12-09T03:46:00Z,queued,r5,mail,,
2026-12-09T04:30:00Z,finished,r3,,,
2026-12-09T04:30:00Z,started,r4,billing,b1,c1
2026-12-09T05:10:00Z,finished,r4,,,
2026-12-09T05:10:00Z,started,r5,mail,b2,c3
2026-12-09T05:55:00Z,finished,r5,,,
