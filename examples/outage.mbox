From alerts@example.com Tue Jan  5 03:12:21 2027
Received: from relay.example.com by inbox.example.com with ESMTP;
	Tue, 5 Jan 2027 03:12:21 +0000
Received: from web1.example.com by relay.example.com with ESMTP;
	Tue, 5 Jan 2027 03:12:20 +0000
Date: Tue, 5 Jan 2027 03:13:00 +0000
Subject: Checkout is returning 500s

41% of requests failed in the last minute.

From alerts@example.com Tue Jan  5 03:14:02 2027
Received: from lb1.example.com by inbox.example.com with ESMTP;
	Tue, 5 Jan 2027 03:14:02 +0000
Date: Tue, 5 Jan 2027 03:25:00 +0000
Subject: No healthy backends

All 4 backends failed their checks.

From alerts@example.com Tue Jan  5 03:19:40 2027
Received: from filter.example.com by inbox.example.com with ESMTP;
	Tue, 5 Jan 2027 03:19:40 +0000
Received: from relay.example.com by filter.example.com with ESMTP;
	Tue, 5 Jan 2027 03:03:12 +0000
Received: from db1.example.com by relay.example.com with ESMTP;
	Tue, 5 Jan 2027 03:10:02 +0000
Date: Mon, 4 Jan 2027 19:10:00 -0800
Subject: Disk full on db1

/var/lib/data is at 100%.
