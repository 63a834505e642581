time,event,disk
2026-12-03T14:00:00Z,down,b2
2026-12-03T14:12:00Z,returned,b2
2026-12-09T02:10:00Z,destroyed,a1
2026-12-09T02:25:00Z,down,b1
2026-12-09T02:50:00Z,returned,b1
2026-12-21T09:00:00Z,down,b3
2026-12-21T09:45:00Z,returned,b3
