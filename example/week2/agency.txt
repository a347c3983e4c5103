agency_name,agency_url,agency_timezone
Harbor Transit,https://transit.example,UTC
