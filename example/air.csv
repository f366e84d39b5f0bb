time,celsius
2027-01-04T10:25:00Z,5.2
2027-01-04T10:40:00Z,5.6
2027-01-04T10:55:00Z,5.0
2027-01-04T11:10:00Z,4.4
2027-01-04T11:25:00Z,4.1
2027-01-04T11:40:00Z,3.8
2027-01-04T11:55:00Z,3.6
2027-01-04T12:10:00Z,3.5
2027-01-04T12:25:00Z,3.5
2027-01-04T12:40:00Z,3.7
2027-01-04T12:55:00Z,4.0
2027-01-04T13:10:00Z,4.2
2027-01-04T13:25:00Z,4.6
2027-01-04T13:40:00Z,4.9
2027-01-04T13:55:00Z,5.1
2027-01-04T14:10:00Z,5.0
