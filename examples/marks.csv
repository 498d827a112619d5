file,course,attempt,mark,reported
A-101,Calculus,,90.2,rounded half up to 0.1
A-102,Chemistry,2,83.25,exact
