Survey: 6 links (tolerance 30s)
filter.example.com -> inbox.example.com  1 step  16m28s to 16m28s  suspect
lb1.example.com -> inbox.example.com  1 step  -10m58s to -10m58s  suspect
relay.example.com -> filter.example.com  1 step  -6m50s to -6m50s  suspect
web1.example.com -> relay.example.com  1 step  -40s to -40s  suspect
db1.example.com -> relay.example.com  1 step  2s to 2s
relay.example.com -> inbox.example.com  1 step  1s to 1s
