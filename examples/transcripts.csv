file,course,attempt,credits,scale,mark
A-101,Calculus,,4,percent,90
A-101,English,,3,percent,94
A-101,History,,3,percent,88
A-102,Chemistry,1,4,letters,D
A-102,Chemistry,2,4,letters,B
A-102,English,,3,letters,A
A-103,Mathematik,,4,german,1.2
A-103,Physik,,3,german,1.3
A-104,Biology,,4,percent,81
A-104,Orchestra,1,1,percent,97
A-104,Orchestra,2,1,percent,85
