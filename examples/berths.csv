berth,first_day,last_day
LUZON-AB,2027-03-01,2027-08-31
LUZON-GUEST,2027-03-01,2027-03-07
VISAYAS-MATE,2027-04-15,2028-01-14
