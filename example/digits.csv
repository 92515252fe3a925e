written,reading
0,공
1,일
2,이
3,삼
4,사
5,오
6,육
7,칠
8,팔
9,구
10,십
100,백
1000,천
10000,만
1004,천사
