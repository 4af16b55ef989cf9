# From the survey of outage.mbox.
lb1.example.com fast 11m
web1.example.com fast 40s
filter.example.com slow 6m51s from 2027-01-05 03:00:00 until 2027-01-05 03:10:00
