date,home,away,home_score,away_score
1930-07-13,France,Mexico,4,1
1930-07-13,United States,Belgium,3,0
1930-07-14,Yugoslavia,Brazil,2,1
1930-07-14,Romania,Peru,3,1
1930-07-15,Argentina,France,1,0
1930-07-16,Chile,Mexico,3,0
1930-07-17,Yugoslavia,Bolivia,4,0
1930-07-17,United States,Paraguay,3,0
1930-07-18,Uruguay,Peru,1,0
1930-07-19,Chile,France,1,0
1930-07-19,Argentina,Mexico,6,3
1930-07-20,Brazil,Bolivia,4,0
1930-07-20,Paraguay,Belgium,1,0
1930-07-21,Uruguay,Romania,4,0
1930-07-22,Argentina,Chile,3,1
1930-07-26,Argentina,United States,6,1
1930-07-27,Uruguay,Yugoslavia,6,1
1930-07-30,Uruguay,Argentina,4,2
1934-05-27,Spain,Brazil,3,1
1934-05-27,Hungary,Egypt,4,2
1934-05-27,Switzerland,Netherlands,3,2
1934-05-27,Italy,United States,7,1
1934-05-27,Czechoslovakia,Romania,2,1
1934-05-27,Sweden,Argentina,3,2
1934-05-27,Austria,France,3,2
1934-05-27,Germany,Belgium,5,2
1934-05-31,Austria,Hungary,2,1
1934-05-31,Italy,Spain,1,1
1934-05-31,Germany,Sweden,2,1
1934-05-31,Czechoslovakia,Switzerland,3,2
1934-06-01,Italy,Spain,1,0
1934-06-03,Italy,Austria,1,0
1934-06-03,Czechoslovakia,Germany,3,1
1934-06-07,Germany,Austria,3,2
1934-06-10,Italy,Czechoslovakia,2,1
1938-06-04,Switzerland,Germany,1,1
1938-06-05,Hungary,Dutch East Indies,6,0
1938-06-05,Cuba,Romania,3,3
1938-06-05,France,Belgium,3,1
1938-06-05,Italy,Norway,2,1
1938-06-05,Brazil,Poland,6,5
1938-06-05,Czechoslovakia,Netherlands,3,0
1938-06-09,Switzerland,Germany,4,2
1938-06-09,Cuba,Romania,2,1
1938-06-12,Hungary,Switzerland,2,0
1938-06-12,Sweden,Cuba,8,0
1938-06-12,Italy,France,3,1
1938-06-12,Brazil,Czechoslovakia,1,1
1938-06-14,Brazil,Czechoslovakia,2,1
1938-06-16,Hungary,Sweden,5,1
1938-06-16,Italy,Brazil,2,1
1938-06-19,Brazil,Sweden,4,2
1938-06-19,Italy,Hungary,4,2
1950-06-24,Brazil,Mexico,4,0
1950-06-25,Yugoslavia,Switzerland,3,0
1950-06-25,England,Chile,2,0
1950-06-25,Spain,United States,3,1
1950-06-25,Sweden,Italy,3,2
1950-06-28,Brazil,Switzerland,2,2
1950-06-28,Yugoslavia,Mexico,4,1
1950-06-29,Spain,Chile,2,0
1950-06-29,United States,England,1,0
1950-06-29,Sweden,Paraguay,2,2
1950-07-01,Brazil,Yugoslavia,2,0
1950-07-02,Switzerland,Mexico,2,1
1950-07-02,Spain,England,1,0
1950-07-02,Chile,United States,5,2
1950-07-02,Italy,Paraguay,2,0
1950-07-02,Uruguay,Bolivia,8,0
1950-07-09,Uruguay,Spain,2,2
1950-07-09,Brazil,Sweden,7,1
1950-07-13,Brazil,Spain,6,1
1950-07-13,Uruguay,Sweden,3,2
1950-07-16,Sweden,Spain,3,1
1950-07-16,Uruguay,Brazil,2,1
