school,file,course,attempt,known,mark,reported
West High,A-102,Chemistry,2,from 80 below 90,unavailable,
