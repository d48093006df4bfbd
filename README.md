# traploss
Estimates the steam, energy and money that failed steam traps waste.
