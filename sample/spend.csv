day,platform,campaign,spend
2026-11-02,Google,Brand,20.00
2026-11-02,Google,Shopping,45.00
2026-11-02,Meta,Prospecting,15.00
2026-11-02,Meta,Retargeting,70.00
2026-11-03,Google,Brand,22.50
2026-11-03,Google,Shopping,45.00
2026-11-03,Meta,Prospecting,15.00
2026-11-03,Meta,Retargeting,68.00
2026-11-03,Meta,Video,25.00
