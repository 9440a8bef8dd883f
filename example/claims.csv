id,description,place,lost_on
C1,My blue backpack with a laptop,Platform 1,2027-01-04
C2,Black umbrella,Ticket hall,2027-01-05
C3,Black leather gloves,,2027-01-03
