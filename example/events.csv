name,date,time,preparation_days
First tarawih,1 Ramadan 1448,evening,7
Last iftar supplies,last Ramadan 1448,daytime,3
Raya open house,1 Syawal 1448,daytime,30
