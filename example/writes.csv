time,event,block
2026-12-01T08:00:00Z,write,billing
2026-12-09T02:40:00Z,write,billing
2026-12-09T03:20:00Z,write,mail
2026-12-31T17:30:00Z,write,photos
