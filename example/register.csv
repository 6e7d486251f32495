id,type,crews,shifts,status,valid from,valid until
HW-17,Hot Work,Steel; Drainage,day,Active,2027-01-04,2027-01-08
HW-18,Hot Work,Drainage,night,Active,2027-01-04,2027-01-06
HW-19,Hot Work,Drainage,night,Suspended,2027-01-07,2027-01-08
WH-08,Work at Height,Steel,day; night,Active,2027-01-04,2027-01-15
CS-03,Confined Space,Drainage,night,Issued,2027-01-07,2027-01-07
GT-05,Gas Test,Drainage,night,Issued,2027-01-07,2027-01-07
