satellite,wraps_at,frame_interval,time_tolerance
AURORA,256,1s,2s
