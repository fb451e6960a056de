type,start,duration
voice,2027-01-04T08:12:40Z,310
voice,2027-01-04T09:05:00Z,1920
conference,2027-01-04T09:20:00Z,2400
voice,2027-01-04T09:28:15Z,1500
video,2027-01-04T09:30:00Z,1200
voice,2027-01-04T09:41:30Z,2700
voice,2027-01-04T09:52:10Z,885
conference,2027-01-04T10:05:00Z,2100
video,2027-01-04T10:15:00Z,900
voice,2027-01-04T10:44:05Z,240
video,2027-01-04T14:00:00Z,1800
