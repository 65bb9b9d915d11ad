seafarer,berth
S1,LUZON-AB
