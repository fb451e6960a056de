type,start,duration
voice,2027-01-04T09:00:00Z,3600
voice,2027-01-04T09:00:00Z,3600
voice,2027-01-04T09:00:00Z,3600
voice,2027-01-04T09:00:00Z,3600
voice,2027-01-04T09:00:00Z,3600
voice,2027-01-04T09:00:00Z,3600
video,2027-01-04T15:00:00Z,3600
