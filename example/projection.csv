month,first_day
Syaaban 1448,2027-01-09
Ramadan 1448,2027-02-08
Syawal 1448,2027-03-10
Zulkaedah 1448,2027-04-08
Zulhijah 1448,2027-05-08
