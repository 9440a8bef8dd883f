# The words on a line mean the same thing.
backpack, knapsack, rucksack
umbrella, brolly
phone, mobile, cellphone
