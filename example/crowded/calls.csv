type,start,duration
voice,2027-01-04T09:00:00Z,360
video,2027-01-04T09:00:00Z,3600
