id,description,place,found_on
F1,"Blue knapsack, laptop inside",Platform 2,2027-01-04
F2,Blue backpack with laptop,Platform 1,2027-01-02
F3,Black umbrella,Ticket hall,2027-01-05
F4,Black brolly,Cafe,2027-01-05
F5,Red backpack,Car park,2027-01-05
