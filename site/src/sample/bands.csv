band,up_to,eligible
Extreme poverty,109,yes
Poverty,218,yes
Low income,810.50,no
