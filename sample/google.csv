platform,campaign,order_ref,clicked_at,converted_at,value
Google,Brand,1001,2026-11-01T19:00:00Z,2026-11-02T09:15:04Z,120.00
Google,Shopping,1003,2026-11-03T17:40:00Z,2026-11-03T18:05:02Z,200.00
Google,Brand,1003,2026-11-03T17:40:00Z,2026-11-03T21:12:40Z,200.00
Google,Shopping,1004,2026-10-14T10:00:00Z,2026-11-04T11:30:03Z,64.99
Google,Brand,1006,2026-11-04T08:55:00Z,2026-11-06T08:55:05Z,165.00
Google,Shopping,TEST-1,2026-11-05T10:00:00Z,2026-11-05T10:02:00Z,99.00
