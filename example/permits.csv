id,type,crews,shifts
HW-17,Hot Work,Steel; Drainage,day
WH-08,Work at Height,Steel,day; night
CS-03,Confined Space,Drainage,night
