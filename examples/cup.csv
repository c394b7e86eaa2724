date,home,away,home_score,away_score
1962-06-01,Chile,Peru,2,0
1962-06-01,Ghana,Fiji,1,0
1962-06-04,Chile,Cuba,1,1
1962-06-04,Ghana,Iran,0,1
1962-06-05,Laos,Mali,2,2
1962-06-07,Peru,Cuba,0,1
1962-06-10,Chile,Ghana,1,1
1962-06-12,Chile,Ghana,2,1
1962-06-15,Chile,Iran,1,0
