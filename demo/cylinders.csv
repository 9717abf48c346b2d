serial,working_pressure,last_test
AL-1001,207,2024-03-15
ST-2002,232,2019-06-01
