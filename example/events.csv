name,date,time,preparation_days
Tarawih,1 to last Ramadan 1448,evening,7
Last iftar supplies,last Ramadan 1448,daytime,3
Raya open house,1 Syawal 1448,daytime,30
