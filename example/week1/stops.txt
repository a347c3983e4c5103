stop_id,stop_name,stop_lat,stop_lon
HAR,Harbor,50.100,1.500
MKT,Market Square,50.110,1.520
UNI,University,50.125,1.545
