serial,working_pressure,last_test,last_visual,oxygen_cleaned
AL-1001,207,2024-03-15,2026-08-31,
ST-2002,232,2019-06-01,,2026-06-01
AL-3003,207,2026-09-10,2026-09-10,2026-09-10
