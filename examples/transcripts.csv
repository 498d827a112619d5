file,course,attempt,credits,scale,mark,school
A-101,Calculus,,4,percent,90,East High
A-101,English,,3,percent,94,East High
A-101,History,1,3,percent,88,East High
A-101,History,2,,percent,W,East High
A-101,Gym,,1,percent,P,East High
A-102,Chemistry,1,4,letters,D,East High
A-102,Chemistry,2,4,letters,B,West High
A-102,English,,3,letters,A,West High
A-103,Mathematik,,4,german,1.2,Goethe-Gymnasium
A-103,Physik,,3,german,1.3,Goethe-Gymnasium
A-104,Biology,,4,percent,81,East High
A-104,Orchestra,1,1,percent,97,East High
A-104,Orchestra,2,1,percent,85,East High
