time,celsius
2027-01-04T08:45:00+01:00,4.8
2027-01-04T09:00:00+01:00,4.9
2027-01-04T09:15:00+01:00,5.3
2027-01-04T09:30:00+01:00,6.1
2027-01-04T09:45:00+01:00,7.6
2027-01-04T10:00:00+01:00,9.4
2027-01-04T10:15:00+01:00,11.2
2027-01-04T10:30:00+01:00,8.9
2027-01-04T10:45:00+01:00,6.5
2027-01-04T11:00:00+01:00,5.4
2027-01-04T11:15:00+01:00,5.1
2027-01-04T11:30:00+01:00,5.2
