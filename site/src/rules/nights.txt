1: judge 0,5 EENNNNEEEEESSS; creaks 2,2 5,1; cat 6,2; haunts 8,4 1,3 4,0
2: auditor 8,0 SSSWWWWWNNNWWS; piano 4,1; creaks 3,1 5,3; cat 4,1; haunts 2,2 6,4 7,2
3: dentist 0,2 NNEEESSEEEESSS; piano 4,0; creaks 2,0 0,1; cat 4,1; haunts 6,5 8,3 1,1
4: undertaker 1,3 EEEEENNWW; librarian 5,5 WWWWWNNNN; piano 7,0; sofa 5,4; creaks 4,3 0,3; cat 2,4; haunts 3,4 5,2 1,1
5: admiral in ribbed 1,2 NNEESSEEEEESSS; piano 4,0; sofa 6,3 turned; creaks 8,4 2,0; cat 6,3; haunts 7,3 8,1 0,1
6: headmistress 5,4 NNWWWWWSS; judge in studded 6,5 NNNNWWWWW; piano 3,4; sofa 0,0; creaks 5,1 3,2; cat 4,4; haunts 1,0 5,0 7,4
7: bishop in ringed 1,0 SSSSEEEEE; dentist in ringed 6,0 EESSSWWWW; piano 5,1; sofa 2,0; trunk 0,2 turned; creaks 2,4 1,3; cat 2,2; haunts 4,2 7,4 7,1
8: headmistress in ringed 8,5 NNNWWNNWWSSWWW; piano 2,3; sofa 4,3; creaks 8,4 5,0; cat 7,4; haunts 6,3 2,1 5,1
9: librarian 1,3 NNNEEEESSSSSWW; piano 3,2; sofa 2,3 turned; trunk 2,1; creaks 1,0 4,5; cat 6,1; haunts 6,2 0,3 6,5
10: dentist in ribbed 8,2 SSSWWWWNNNNNEE; piano 2,4 turned; sofa 6,2 turned; creaks 4,0 4,5; cat 3,2; haunts 7,2 6,4 3,3
11: admiral 6,4 NNWWWWWSSEEEES; piano 7,4; sofa 2,1; trunk 7,2; creaks 5,2 4,4; cat 4,1; haunts 4,5 5,1 0,3
12: librarian 4,2 SSWWWWNNNEESSW; piano 5,1; sofa 5,4; trunk 3,5; creaks 2,2 0,3; cat 5,3; haunts 3,5 1,2 0,5
13: judge in ringed 4,3 SSWWWNNNNNEEEE; piano 5,4 turned; sofa 2,2; trunk 5,1 turned; creaks 3,5 2,0; cat 0,1; haunts 2,2 5,5 0,4
14: librarian 4,3 NNEEEESSSSWWWW; piano 6,3; sofa 2,4; trunk 7,0; creaks 4,2 8,5; cat 3,2; haunts 7,3 3,3 5,2
15: judge in studded 8,1 WWWWWSSEEESSWW; piano 7,2 turned; sofa 4,2; creaks 5,3 6,5; cat 8,0; haunts 7,4 7,0 5,2
16: admiral 7,0 SSSSSWWWW; judge in ringed 0,0 SSSSEEEEN; piano 5,1; sofa 8,3 turned; trunk 1,1 turned; creaks 4,3 7,2; cat 6,1; haunts 6,4 8,2 6,0
17: admiral in ringed 8,4 NNNNWWWSSWWWWW; piano 6,2; sofa 1,3; trunk 4,3; creaks 8,4 0,2; cat 7,2; haunts 3,3 6,2 1,1
18: admiral 6,0 EESSSSSWW; librarian 4,5 NNNNNWWWS; piano 2,1; sofa 1,4; creaks 4,5 6,0; cat 7,2; haunts 5,5 7,3 3,1
19: bishop in ringed 3,0 WWSSSSEEEEENNN; piano 7,0; sofa 4,5; trunk 2,5; creaks 6,2 2,0; cat 5,2; haunts 4,5 0,2 2,1
20: headmistress in ringed 8,2 SSWWNNWWWSSSWW; piano 5,0; sofa 7,0 turned; trunk 2,2 turned; creaks 6,2 2,5; cat 2,3; haunts 3,1 2,4 4,5
21: undertaker in ringed 4,1 WWWSSSEEEEENNN; piano 7,3; sofa 7,0 turned; trunk 2,3; creaks 1,1 6,4; cat 2,0; haunts 5,3 2,2 0,4
22: librarian 3,3 WWWNNEEEEESSSS; piano 6,3; sofa 4,0; creaks 0,1 2,1; cat 4,3; haunts 4,2 0,4 3,0
23: judge in studded 4,2 SSSWWWNNNNNEEE; piano 2,3; sofa 5,5; trunk 5,1 turned; creaks 2,5 1,1; cat 0,4; haunts 3,1 0,2 5,3
24: admiral in ringed 0,2 SSSEEEENNNNEEN; piano 2,1 turned; sofa 5,3; creaks 4,2 0,3; cat 5,3; haunts 1,2 5,2 3,3
25: dentist in ribbed 0,0 EEESSEEEE; headmistress in studded 1,3 EEEEESSEE; piano 6,0 turned; sofa 3,5; creaks 4,3 5,3; cat 4,1; haunts 1,1 7,1 5,4
26: librarian 3,1 SSSSWWWNNNNNEE; piano 1,3; sofa 4,2; trunk 1,1 turned; creaks 1,5 3,5; cat 4,5; haunts 2,4 4,2 2,1
27: admiral in ringed 6,1 SSSWWNNNNWWWWS; piano 7,3 turned; sofa 3,5; trunk 1,1 turned; creaks 0,1 6,1; cat 5,5; haunts 2,1 7,2 5,0
28: bishop in ringed 8,5 WWWWNNNNEESSEE; piano 2,0 turned; sofa 1,4; creaks 8,3 5,5; cat 8,2; haunts 5,2 3,4 3,1
29: bishop in ringed 7,1 WWWWWSSSS; judge in ringed 8,2 SSSWWWWNN; piano 5,2 turned; sofa 1,0; trunk 5,4; creaks 4,1 5,5; cat 5,4; haunts 4,0 1,4 6,2
30: headmistress in ringed 4,4 NNNNWWWWSSEEES; piano 2,4; sofa 5,1 turned; trunk 0,3; creaks 3,2 4,1; cat 1,3; haunts 5,3 3,1 3,4
31: dentist 1,0 EEEEESSSSWWWNN; piano 0,1 turned; sofa 3,5; creaks 4,0 3,3; cat 2,2; haunts 5,2 3,5 2,1
32: librarian 2,4 WWNNNNEEEEESSS; piano 2,2; sofa 4,2 turned; creaks 5,1 0,1; cat 4,3; haunts 6,2 2,3 1,1
33: undertaker 1,1 EEEEESSWWWWWSS; piano 4,4; sofa 7,1 turned; creaks 2,1 6,1; cat 5,2; haunts 2,4 2,0 1,2
34: librarian in studded 4,5 WWWWNNNNE; headmistress in ringed 8,5 NNNNNWWWW; piano 6,4; sofa 3,4; creaks 1,5 0,5; cat 4,1; haunts 1,2 6,1 4,4
35: headmistress in ringed 1,0 SSSSSEEEE; admiral in ringed 6,1 EESSSWWWN; piano 2,1 turned; sofa 2,3; creaks 6,4 8,3; cat 8,0; haunts 2,2 3,4 6,3
36: headmistress in ringed 3,3 EEEEENNNWWWWSS; piano 6,4; sofa 1,1; creaks 6,0 8,2; cat 3,1; haunts 7,1 6,4 3,2
37: undertaker in studded 2,1 EEEEESSWWWWWSS; piano 0,3 turned; sofa 8,3 turned; creaks 2,4 5,1; cat 3,0; haunts 1,5 4,4 3,2
38: dentist 7,0 WWWWWSSSSEEEES; piano 5,2 turned; sofa 3,1 turned; creaks 6,5 3,0; cat 4,5; haunts 3,1 6,3 7,1
39: headmistress in ringed 6,4 NNEESSSWWWWWNN; piano 1,4; sofa 0,3; creaks 8,2 6,2; cat 5,4; haunts 4,4 7,3 8,1
40: auditor 5,5 NNNEEESSS; admiral in ringed 0,4 EEEENNNEE; piano 2,0; sofa 4,0; creaks 8,2 7,2; cat 3,3; haunts 1,3 7,4 3,1
138: librarian 1,3 NNNEEESSS; undertaker 5,4 NNNEESSSS; piano 2,3 turned; sofa 8,0 turned; creaks 3,0 5,2; cat 3,1; haunts 4,4 6,0 6,5
169: auditor in ribbed 8,4 NNNWWWSSS; bishop in ribbed 6,5 WWWWNNNEE; piano 3,3 turned; sofa 4,0; trunk 0,2; creaks 2,5 2,3; cat 3,3; haunts 7,4 6,0 4,3
493: admiral 3,0 EEESSSSWW; bishop in ringed 1,3 EEENNWWWW; piano 7,1; sofa 0,2 turned; trunk 1,4; creaks 1,1 4,4; cat 1,2; haunts 4,5 5,1 7,4
1965: librarian 4,2 EESSSWWWW; dentist in ribbed 7,3 NNNWWWWWS; piano 3,3 turned; sofa 2,2 turned; creaks 4,2 6,4; cat 7,5; haunts 4,4 8,2 6,1
3353: bishop in ribbed 2,5 EEENNEESS; headmistress in ringed 1,5 NNNNNEEEE; piano 5,1 turned; sofa 2,1 turned; creaks 1,4 4,5; cat 3,1; haunts 6,2 0,3 0,0
5378: bishop in ringed 7,4 WWWWNNNWW; dentist in ribbed 5,0 SSSEEENNN; piano 0,2; sofa 4,0 turned; trunk 2,3 turned; creaks 8,2 2,1; cat 1,0; haunts 3,5 2,2 7,1
1000000: judge in ringed 8,1 SSWWWWWNNNEEEE; piano 4,4; sofa 6,4; trunk 2,0 turned; creaks 5,3 7,0; cat 5,2; haunts 5,1 7,2 5,4
