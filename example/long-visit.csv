step,duration,wind_limit,pause_limit,max_pause
climb,45m,12,15,3h
lift,3h30m,8,,
descend,30m,12,,
