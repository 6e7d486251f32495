id,crew,shift,description
T-101,Steel,day,"Welding stair rails, from the scaffold"
T-102,Drainage,night,HOT WORK on the pump in manhole 4
T-103,Finishing,day,Paint the site office
