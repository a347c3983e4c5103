service_id,monday,tuesday,wednesday,thursday,friday,saturday,sunday,start_date,end_date
weekdays,1,1,1,1,1,0,0,20270111,20270124
daily,1,1,1,1,1,1,1,20270111,20270124
