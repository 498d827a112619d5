school,file,course,attempt,known,mark,reported
East High,A-101,Calculus,1,from 89.5 below 90.5,90.2,rounded half up to 0.1
East High,A-101,History,1,from 87.5 below 88.5,,
