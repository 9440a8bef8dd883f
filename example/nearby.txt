# The places on a line are all near one another.
Platform 1, Platform 2
Ticket hall, Cafe, Platform 1
