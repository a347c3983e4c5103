route_id,route_short_name,route_long_name,route_type
day,4,Harbor Line,3
night,N1,Night Owl,3
