first,last,name,status
2026-12-30,2026-12-30,Burst water main,earlier
2027-01-12,2027-01-13,Winter storm,new
